.choice { justify-content: space-between; height: auto; padding: 0.75rem; background: white; color: var(--ink) }
.choice[aria-pressed="true"] { background: var(--highlight); box-shadow: inset 0 0 0 2px var(--ink) }
.choice > :global(svg) { flex: none; width: 2rem; height: 2rem }
