.die-row { flex: 1; display: flex; align-items: center; justify-content: space-between; gap: 0.375rem }

/* It's as narrow as its longest word, which leaves the most room for the name. */
.forecast {
  flex: none;
  display: grid;
  place-content: center;
  justify-items: center;
  width: min-content;
  min-width: 4.25rem;
  height: 3.25rem;
  padding-inline: 0.25rem;
  border-radius: 0.5rem;
  background: var(--trial);
  color: white;
  font-size: 1.0625rem;
  font-weight: 700;
  line-height: 1.2;
  text-align: center;
}
.forecast :global(svg) { width: 1.25rem; height: 1.25rem }
