.dock {
  --die-size: 2.75rem;
  anchor-name: --dock;
  flex: none;
  display: flex;
  flex-direction: column;
  gap: 0.625rem;
  padding-bottom: max(0.75rem, env(safe-area-inset-bottom));
  border-top: 3px solid var(--ink);
  background: white;
  outline: none;
}
.pair { padding-inline: 0.75rem }

.problem { padding: 0.5rem 0.75rem 0; line-height: 1.25; text-align: center }
.prompt { padding: 0.65rem 0.75rem 0; font: 700 1.25rem/1.2 var(--font-heading); text-align: center }

.verdict { display: flex; align-items: center; gap: 0.85rem; padding: 0.6rem 1rem; background: var(--trial); color: white }
.verdict :global(svg) { flex: none; width: 2.5rem; height: 2.5rem }
.verdict h2 { margin: 0; font: 700 1.75rem/1.1 var(--font-heading) }
.verdict > div { flex: 1; font-weight: 600; line-height: 1.25 }
.verdict p { margin: 0 }

.slot {
  display: flex;
  align-items: center;
  justify-content: flex-start;
  gap: 0.5rem;
  height: auto;
  min-height: 4.25rem;
  padding: 0.2rem 0.5rem;
  line-height: 1.1;
  text-align: start;
}
.slot.vacant { border-style: dashed }
.slot strong { display: block; font-size: 1rem; font-weight: 700; overflow-wrap: anywhere }
.slot small { font-size: 0.9375rem; font-weight: 500; white-space: nowrap; color: var(--soft-ink) }
.blank { flex: none; display: grid; place-items: center; width: var(--die-size); height: var(--die-size); border-radius: 50%; background: var(--paper) }

@media (width < 360px) {
  .dock { --die-size: 2rem }
  .pair { padding-inline: 0.375rem }
  .verdict { gap: 0.5rem; padding-inline: 0.5rem }
  .verdict :global(svg) { width: 2rem; height: 2rem }
}

@media (orientation: landscape) and (min-width: 36rem) {
  .dock { width: clamp(20.25rem, 36vw, 28rem); overflow-y: auto; border-top: none; border-left: 3px solid var(--ink) }

  /* On a low screen, the picked dies scroll between the verdict and the buttons. */
  .reading { position: sticky; top: 0; z-index: 1; margin-top: auto; background: white }
  .pair:last-child { position: sticky; bottom: 0; background: white; box-shadow: 0 0.75rem white }
}

@media (orientation: landscape) and (min-height: 40rem) {
  .dock { --die-size: clamp(3rem, 40vh - 13rem, 8rem); gap: 1rem; padding-bottom: 1.5rem }
  .dock > :global(aside) { overflow-y: auto } /* The key gives way to a tall trial. */
  .pair { padding-inline: 1.5rem }
  .verdict { padding: 1rem 1.5rem }
  .slot { flex-direction: column; justify-content: center; min-height: calc(var(--die-size) + 5.25rem); text-align: center }
  .slot strong { font-size: 1.125rem; line-height: 1.25 }
}
