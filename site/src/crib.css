.crib {
  display: grid;
  gap: 1.25rem;
  align-self: start;
  padding: 1.25rem;
  border: 1px solid var(--rule);
  background: var(--sheet);
}

section { display: flex; flex-wrap: wrap; gap: 1rem 1.5rem }
p, ul, li, dl, dt, dd { margin: 0 }

h3 {
  margin: 0 0 0.4rem;
  border-bottom: 1px solid var(--ink);
  font: small-caps 1.2rem var(--font-heading);
}

code {
  padding: 0;
  border-radius: 0;
  background: none;
  color: var(--out);
  font: 700 0.95rem var(--font-code);
}

i { color: var(--faint); font-family: var(--font-heading) }

.parts p { display: grid; flex: 1 1 8rem; align-content: start }
.parts code { margin-bottom: 0.3rem; border-bottom: 2px solid; font-size: 2.2rem }
.codes > div { flex: 1 1 12rem }
.codes > .codes-coat { flex: 2 1 22rem }
ul { columns: 10rem; padding: 0; line-height: 1.7; list-style: none }
.girth-codes ul { columns: 13rem; margin-top: 0.4rem }
.halves > div { flex: 1 1 18rem }
dd { margin-bottom: 0.6rem }
