p { margin: 0 }
.notes { --room: calc(3 * 1.25em); position: relative }
.in-full { max-height: var(--room); overflow-wrap: anywhere }

/* It stays laid out while it's hidden, so that it can be measured again when the phone is turned. */
.in-full.too-long { position: absolute; inset: 0 0 auto; overflow: hidden; visibility: hidden }

.in-brief { display: flex; align-items: center; justify-content: space-between; gap: 0.5rem; min-height: var(--room) }
.in-brief button { flex: none; padding-inline: 0.5rem; color: var(--ink) }
