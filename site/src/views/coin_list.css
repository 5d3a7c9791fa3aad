strong, small { display: block; font-size: 1rem; white-space: normal; overflow-wrap: anywhere }
small { color: var(--soft-ink) }
.coins :global(:is(td, th)) { padding: 0.5rem 0.35rem }
.coins :global(tr > :nth-child(2)) { width: 100% }

.face { display: flex; align-items: center; justify-content: space-between; gap: 0.5rem }
.face button { flex: none; width: 5.75rem; height: auto; padding: 0.25rem; line-height: 1.15 }
