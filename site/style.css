@import "stet/look";

@palette { color: #1740b8; gray: warm; buttons: ink }

/* The page is used outdoors, so it's dark ink on light paper even when the device is in dark mode. */
:root {
  color-scheme: only light;
  --ink: #17140f;
  --soft-ink: #484033;
  --paper: #f4eddc;
  --highlight: #ffe9a3;
  --rule: #c9bd9f;
  --trial: var(--ink);
  --foreground: var(--ink);
  --muted-foreground: var(--soft-ink);
  --font-size: 1.0625rem;
  --font-heading: "Iowan Old Style", Palatino, Georgia, "Liberation Serif", serif;
  --font-sans: -apple-system, "Segoe UI", Roboto, "Liberation Sans", sans-serif;
  --radius: 0.875rem;
}

.app { display: flex; flex-direction: column; height: 100dvh; background: var(--paper) }
.tabletop { flex: 1; min-width: 0; overflow-y: auto; padding: 1rem 0.625rem; container-type: inline-size }
.tabletop > * { max-width: 46rem; margin-inline: auto }

.masthead { text-align: center }
.masthead h1 { font-size: clamp(1.6rem, 5cqw, 2.4rem); line-height: 1.15; overflow-wrap: anywhere }
.masthead > * { margin: 0 }
.totals { font-weight: 700 }
.hint { font-size: 0.9375rem; color: var(--soft-ink) }

[data-headline="duplicate"] { --trial: #9a3412 }
[data-headline="pairing"] { --trial: #1740b8 }
[data-headline="bridge"] { --trial: #066330 }

/* Every control is big enough for a thumb. */
button { min-height: 3.5rem; border: 2px solid var(--ink); font-size: 1.125rem; font-weight: 700; white-space: normal; touch-action: manipulation }
.settling :is(button, input, label, select, [role="option"]), .settling ::backdrop { pointer-events: none }
.pair { display: grid; grid-auto-flow: column; grid-auto-columns: minmax(0, 1fr); gap: 0.625rem }
.pair > button { padding-inline: 0.5rem }

button:not(.primary, .plain, .danger, [role], [aria-pressed]) { background: white }
button:not(.primary, .plain, .danger, [role], [aria-pressed]):active { background: var(--paper) }
input, select { min-height: 3.5rem; border: 2px solid var(--ink); background-color: white; font-size: 1.125rem }
.problem { color: #a30d25; font-weight: 700 }
label { font-size: 1.0625rem; font-weight: 700 }

/* A sheet's body scrolls, and its buttons stay at the bottom. */
dialog[open]:not(.confirm) {
  display: flex;
  flex-direction: column;
  gap: 0;
  width: min(100%, 36rem);
  max-width: none;
  max-height: 92dvh;
  margin-inline: auto;
  padding: 0;
  border-radius: 1.5rem 1.5rem 0 0;
  background: white;
}
dialog > form { display: contents }

/* A tap beside a sheet closes it, so a form that has been edited keeps such taps from reaching it. */
dialog:has(> form.edited)::backdrop { pointer-events: none }

dialog .pair { flex: none; margin: 0 }
.sheet-body { display: flex; flex-direction: column; gap: 0.875rem; padding: 1.25rem 1rem 1rem; overflow-y: auto; overflow-wrap: break-word }
.sheet-body > * { flex: none; margin: 0 }
.sheet-body h2 { font: 700 1.6rem/1.15 var(--font-heading); outline: none }
.sheet-body nav button { min-width: 3rem; min-height: 3rem }
.sheet-body + .pair { padding: 0.75rem; border-top: 2px solid var(--rule) }

/* A sheet that lists dies keeps its height, so that the choices stay under the thumb as the list
   changes. It's set closely, so that two rows show on a small phone. */
.sheet-body.lists-dies { height: 46rem; gap: 0.5rem; margin: 0; padding-top: 0.75rem; line-height: 1.2 }
.lists-dies h2 { font-size: 1.25rem; line-height: 1.1 }
.lists-dies h3 { margin: 0; font-size: 1.0625rem; line-height: 1.2; font-weight: 700 }
.lists-dies > p { font-size: 1rem }
.lists-dies label { display: flex; align-items: center; gap: 0.625rem; white-space: nowrap }
.lists-dies input { width: 100%; height: 3rem; min-height: 3rem }
#die-search { scroll-margin-bottom: 7.5rem } /* Room for a heading and a row. */
.lists-dies .die-summary { --die-size: 3.25rem; gap: 0.625rem; line-height: 1.15 }
.lists-dies [role="listbox"] { grid-auto-rows: max-content; gap: 0.5rem; max-height: none; padding: 0; border: none; border-radius: 0; box-shadow: none; overflow: visible }
.lists-dies :is([role="option"], .lookalike) { height: auto; padding: 0.375rem; border: 2px solid var(--rule) }

/* On a phone that's turned sideways, the choices go beside the list. */
@media (min-width: 40rem) and (max-height: 30rem) {
  .sheet-body.lists-dies { padding-left: 20.25rem }
  .lists-dies .mark-picker { position: absolute; top: 1rem; left: 1rem; width: 18.5rem }
}

/* A question may quote a long note, which scrolls so that the answers stay on the screen. */
dialog.confirm p { max-height: 40dvh; overflow-y: auto; overflow-wrap: anywhere }

.entries { padding: 0; list-style: none }
.entries li { display: flex; align-items: center; justify-content: space-between; gap: 0.75rem; margin: 0; padding-block: 0.5rem; border-top: 1px solid var(--rule) }
.entries span, .die-summary { overflow-wrap: anywhere }
.entries small { display: block; font-size: 1rem; color: var(--soft-ink) }
.entries button { flex: none }

.die-summary { --die-size: 3.75rem; display: flex; align-items: center; gap: 0.875rem; text-align: start }
.die-summary strong { display: block; font-size: 1.1875rem; font-weight: 700 }
.die-summary em { display: block; font-size: 1rem; font-weight: 600 }
.die-summary small { font-size: 1rem; font-weight: 600; color: var(--soft-ink) }

[role="menu"] { border: 2px solid var(--ink) }
[role="menuitem"] { gap: 0.75rem; padding-inline: 1rem; border: none }

/* A notice sits just above the dock, where a thumb can reach its Undo. */
.toasts { --toasts-inset: auto 0.75rem 12.75rem auto }
@supports (anchor-name: --dock) {
  .toasts { --toasts-inset: auto 0.75rem calc(anchor(--dock top) + 0.5rem) auto }
}
.toast { align-items: center; border: 2px solid var(--ink); background: var(--highlight); font-size: 1.0625rem; font-weight: 600; overflow-wrap: anywhere }
.toast button { flex: none; min-width: 3rem; min-height: 3rem }

/* On a phone that's zoomed, the margins and pictures give way, so that words and choices stay whole. */
@media (width < 360px) {
  .pair { gap: 0.375rem }
  .pair > button { gap: 0.25rem; padding-inline: 0.25rem }
  .sheet-body { gap: 0.5rem; padding-inline: 0.5rem }
  .die-summary, .lists-dies .die-summary { --die-size: 2.5rem; gap: 0.375rem }
  .toast { gap: 0.375rem; padding: 0.5rem }
  .toast button { padding-inline: 0.375rem }
}

@media (orientation: landscape) and (min-width: 36rem) {
  .app { flex-direction: row }
  .toasts { --toasts-inset: auto auto 1rem 1rem }
}

/* Forced colors leave alone a drawing, and whatever is pressed or active, so those have rules of
   their own. Here, softer words and icons take the color of those around them. */
@media (forced-colors: active) {
  :root { --soft-ink: currentColor }
}

.large-screen-only { display: none }
@media (orientation: landscape) and (min-height: 40rem) {
  .large-screen-only { display: block }
  .small-screen-only { display: none }
}
