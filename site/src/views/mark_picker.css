.mark-picker { display: flex; align-items: center; justify-content: space-around; gap: 0.75rem }

.flaws { display: grid; grid-template-columns: repeat(2, 3.75rem); gap: 0.5rem }
.flaws button { height: 3.75rem; padding: 0.3rem; background: white }
.flaws button[aria-pressed="true"] { background: var(--ink) }
.flaws svg { width: 100%; height: 100% }

.penny { --die-size: 100%; position: relative; flex: 0 1 13rem; aspect-ratio: 1 }
.spots { position: absolute; inset: 0; display: grid; grid-template: 3fr 2fr 3fr / 3fr 2fr 3fr }
.spots button { min-width: 2.75rem; min-height: 2.75rem; border: none; background: none }

.compact { gap: 0.375rem }
.compact .flaws { grid-template-columns: repeat(3, minmax(2.75rem, 3.5rem)); gap: 0.375rem }
.compact .flaws button { height: 3.5rem; padding: 0.2rem }
.compact .penny { flex: 0 0 8.75rem }

/* With no flaw drawn on the penny, outlines show where to tap, and which spot is chosen. */
.unmarked button { border: 1px dashed var(--soft-ink); border-radius: 0.625rem }
.unmarked button[aria-pressed="true"] { border: 4px solid var(--ink); background: color-mix(in srgb, var(--highlight) 70%, transparent) }

/* The penny can't shrink if its spots are to fit a thumb, so the flaws wrap to the room that's left. */
@media (width < 360px) {
  .mark-picker { gap: 0.375rem }
  .mark-picker .flaws { flex: 0 1 11.25rem; grid-template-columns: repeat(auto-fit, minmax(2.75rem, 1fr)); gap: 0.375rem }
  .mark-picker .flaws button { height: 2.75rem; min-height: 0; padding: 0.1rem }
  .penny { flex: 0 0 8.75rem }
}

/* The penny is a picture and keeps its colors, so its spots are drawn in ink, on white. */
@media (forced-colors: active) {
  .flaws button[aria-pressed="true"] { forced-color-adjust: none; border-color: CanvasText; background: CanvasText }
  .penny { forced-color-adjust: none; border-radius: 0.625rem; background: white }
  .spots button { color: var(--ink); outline-color: var(--ink) }
  .spots button[aria-pressed="true"] { border: 4px solid var(--ink); border-radius: 0.625rem }
}
