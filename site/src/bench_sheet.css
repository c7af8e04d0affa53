@media screen {
  .bench-sheet {
    align-self: start;
    padding: 1.25rem clamp(0.75rem, 3vw, 2rem);
    border: 1px solid var(--rule);
    background: var(--sheet);
  }
}

header { display: flex; flex-wrap: wrap; align-items: center; gap: 0.5rem }
hgroup, h3 { margin: 0 auto 0 0 }
h2 { margin: 0; font: 1.7rem var(--font-heading); overflow-wrap: anywhere }
h3 { font: small-caps 1.4rem var(--font-heading); letter-spacing: 0.05em }
h4 { margin: 0.9rem 0 0; font: 700 1.1rem var(--font-heading); break-after: avoid }
h4 i { margin-left: 0.5rem; color: var(--faint); font-weight: 400 }
section { margin-top: 1.25rem }
section p, .muted { margin: 0.4rem 0 0 }

.queries { --tone: var(--short); padding: 0.6rem 1rem 0.8rem; border: 1.5px solid var(--short) }
.queries h3 { color: var(--short) }
.work { break-inside: avoid }
.work header { border-bottom: 1.5px solid var(--ink) }
ol { margin: 0 0 1rem; padding: 0; list-style: none }

.step {
  display: grid;
  grid-template-columns: 1rem 1.2fr 1fr 1fr 5.5rem;
  align-items: center;
  gap: 0 0.75rem;
  margin: 0;
  padding: 0.4rem 0;
  border-bottom: 1px solid var(--rule);
  break-inside: avoid;
}

.tick { height: 1rem; border: 1.5px solid var(--ink) }
.what { font-size: 1.15rem }
.leaves { color: var(--faint) }
.short .leaves { color: var(--short); font-weight: 700 }
.numbers { display: flex; flex-wrap: wrap; justify-content: end; gap: 0.2rem }

@media screen and (width < 40rem) {
  .step { grid-template-columns: 1rem 1fr 3.5rem }
  .what, .leaves { grid-column: 2 }
  .numbers { grid-area: 1 / 3 / 4 }
}

@media print {
  button { display: none }

  /* The pages go to different benches, and a browser repeats a table's heading on each. */
  .bench-sheet { display: table; table-layout: fixed; width: 100% }
  .bench-sheet > header { display: table-header-group; break-inside: avoid }
  .contents { display: table-row-group }
  hgroup { padding-bottom: 0.5rem }

  /* Chromium doesn't repeat a heading that's over a quarter of the page. */
  .long > * { font-size: 0.85rem }
}
