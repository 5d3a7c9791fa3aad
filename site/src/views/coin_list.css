strong, small { display: block; font-size: 1rem; white-space: normal }
small { color: var(--soft-ink) }
