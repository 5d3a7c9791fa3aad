/* Each part is given a --top or a --height in steps, and a step is one row of this grid. Every
   marker starts in the first rows, which stretch evenly until the longest name fits. Parts are then
   moved down by a percentage of the rows that they start in. */
.diagram {
  --least-step: 2rem;
  --die-size: 5rem;
  --rail-width: 40%;
  --line-inset: calc(var(--rail-width) / 2 + var(--die-size) / 2 - 6px);
  --glide: 450ms ease-in-out;
  position: relative;
  isolation: isolate;
  display: grid;
  grid-template: repeat(var(--height), minmax(var(--least-step), 1fr)) / 100%;
}

.band {
  position: absolute;
  grid-row: 1 / 2;
  inset: calc(var(--top) * 100% + 0.75rem) 0 auto;
  height: calc(var(--height) * 100% - 0.75rem);
  padding: 0.65rem 1.1rem;
  border: 2px solid var(--rule);
  border-radius: 1.5rem;
  background: white;
  transition: top var(--glide), height var(--glide);
}
.band.loose { border-style: dashed; background: none }
.band h2 { display: flex; justify-content: space-between; margin: 0; font: 700 1.3rem/1.1 var(--font-heading) }
.band small { align-self: center; font: 600 1rem var(--font-sans); color: var(--soft-ink) }

.rails { display: flex; justify-content: space-between; margin-block: 0.6rem -0.5rem; color: var(--soft-ink) }
.rails span { width: 40%; font-weight: 700; letter-spacing: 0.12em; text-align: center; text-transform: uppercase }

.lines, .tags {
  position: absolute;
  top: calc(var(--die-size) / 2);
  left: var(--line-inset);
  width: calc(100% - 2 * var(--line-inset));
  height: 100%;
  overflow: visible;
  pointer-events: none;
}
.lines path { fill: none; vector-effect: non-scaling-stroke; transition: d var(--glide) }
.line { stroke: var(--ink); stroke-width: 4 }
.line.several { stroke-width: 8 }
.trial-line { stroke: var(--trial); stroke-width: 9; stroke-dasharray: 14 8 }

/* A duplicate lies under the line that's already there, so its dashes stand out on both sides. */
[data-headline="duplicate"] .trial-line { stroke-width: 22; stroke-dasharray: 9 7 }

/* rules/tags.stet places the tags. It relies on their sizes here, on the least step, and on how far
   the discs and names reach into the lane. A tag's --across and --width are parts of the lane. */
.tags { container-type: inline-size }
.tag {
  --lane: min(100cqw, 8.5rem);
  --step: calc(100% / var(--height));
  position: absolute;
  top: calc(var(--top) * var(--step));
  left: calc(var(--across) * 100%);
  width: calc(var(--width) * var(--lane));
  translate: -50% calc(-50% + var(--offset, 0) * 1.4rem);
  border-radius: 0.5rem;
  outline: 1px solid white;
  background: var(--ink);
  color: white;
  font-size: calc(var(--lane) * min(1 / 8, 1.5 * var(--width) / var(--letters)));
  font-weight: 700;
  line-height: 1.35rem;
  text-align: center;
  white-space: nowrap;
  transition: top var(--glide), left var(--glide);
}

.trial-tag { background: var(--trial) }

/* The very tallest names stretch half a step so far that it would reach them. */
.beside-die {
  --level: calc(var(--die-top) * var(--step));
  top: clamp(var(--level) - 2rem, var(--top) * var(--step), var(--level) + 2rem);
}

.marker {
  position: relative;
  grid-area: 1 / 1 / span var(--marker-steps);
  align-self: start;
  top: calc(var(--top) * 100% / var(--marker-steps));
  width: var(--rail-width);
  margin-bottom: 0.5rem; /* Room for the next marker's ring and tick. */
  display: flex;
  flex-direction: column;
  align-items: center;
  gap: 0.2rem;
  padding: 0;
  border: none;
  background: none;
  scroll-margin: 1rem;
  transition: top var(--glide);
}
.marker.front { justify-self: left }
.marker.back { justify-self: right }
.disc { position: relative; border-radius: 50% }
.marker[aria-pressed="true"] .disc { background: white; outline: 5px solid var(--trial) }
.marker[aria-pressed="true"] .name { background: var(--trial); color: white }
.marker.fresh .disc { outline-style: dashed }
.tick { position: absolute; top: -0.4rem; left: -0.6rem; display: flex; padding: 0.2rem; border: 2px solid white; border-radius: 50%; background: var(--trial); color: white }
.back .tick { left: auto; right: -0.6rem }
.name {
  z-index: 1;
  max-width: 96%;
  padding: 0.1rem 0.4rem;
  border-radius: 0.5rem;
  font: 700 1.0625rem/1.1 var(--font-sans);
  text-align: center;
  white-space: normal;
  overflow-wrap: anywhere;
}

.first-coin { --die-size: 6rem; max-width: 20rem; padding-block: 2.5rem; font-size: 1.1875rem; font-weight: 600; text-align: center }
.first-coin div { display: flex; align-items: center; gap: 0.5rem; margin-bottom: 1rem }
.first-coin hr { flex: 1; border: none; border-top: 6px dashed var(--ink) }

/* With room to spare, the names go beside the markers. */
@container (min-width: 38rem) {
  .diagram { --least-step: 1.65rem; --die-size: 5.5rem; --rail-width: 37%; --line-inset: calc(var(--rail-width) - 6px) }
  .rails { justify-content: center }
  .rails span { width: 38% }
  .marker { justify-content: flex-start; gap: 0.75rem }
  .marker.front { flex-direction: row-reverse; padding-left: 0.5rem }
  .marker.back { flex-direction: row; padding-right: 0.5rem }
  .disc { align-self: flex-start }
  .name { padding-block: 0.25rem; font-size: 1.1875rem }
}

/* Both of these colors are for text, so any theme has them stand out from its background. */
@media (forced-colors: active) {
  .diagram { --trial: LinkText }
  .line { stroke: CanvasText }
  .trial-tag { forced-color-adjust: none; outline-color: Canvas; color: Canvas }
  .marker[aria-pressed="true"] { forced-color-adjust: none }
  .marker[aria-pressed="true"] .disc { background: Canvas }
  .marker[aria-pressed="true"] :is(.name, .tick) { border-color: Canvas; color: Canvas }
}

@media (prefers-reduced-motion: reduce) {
  .diagram { --glide: 0s }
}
