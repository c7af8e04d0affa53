.settling { display: grid; gap: 0.35rem; padding: 0 1rem 0.75rem }
p { margin: 0; color: var(--tone) }
.hint { display: flex; align-items: center; gap: 0.3rem; color: var(--faint); font-size: 0.85rem }

button {
  justify-content: space-between;
  height: auto;
  min-height: 2.2rem;
  padding: 0.3rem 0.6rem;
  border: 1px solid var(--rule);
  background: var(--paper);
  font-weight: 400;
  text-align: left;
  white-space: normal;
}

button:hover { border-color: var(--faint) }

.settling :global(kbd kbd) {
  border-color: var(--faint);
  background: var(--sheet);
  color: var(--ink);
}

.chosen { border-color: var(--out); box-shadow: inset 0 0 0 1px var(--out); color: var(--out) }
