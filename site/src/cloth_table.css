.cloth-table { display: grid; grid-template: auto minmax(0, 1fr) / minmax(0, 1fr); gap: 0.6rem }
header { display: flex; flex-wrap: wrap; align-items: center; gap: 0.5rem }
p { flex: 1 1 16rem; margin: 0; color: var(--faint) }

.rows {
  --background: var(--sheet);
  padding-inline: 1rem;
  border: 1px solid var(--rule);
  background: var(--sheet);
}

.figure { font-size: 1.15rem }

input {
  width: 5.5rem;
  min-height: 0;
  height: 1.9rem;
  font-family: var(--font-code);
  text-align: right;
}

@media screen {
  .rows { max-height: 80dvh }
}
