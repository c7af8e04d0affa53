.line-bar {
  grid-area: line;
  display: grid;
  grid-template-columns: min(30rem, 36vw) minmax(0, 1fr);
  gap: 0.5rem 1.25rem;
  align-items: center;
  padding: 0.75rem 1.25rem 0.5rem;
  background: #16202e;
  color: #f1ead9;
}

form { display: flex; flex-flow: row nowrap; align-items: center; gap: 0.75rem }
form button { align-self: center; margin: 0 }
label { flex: none; max-width: 40%; overflow-wrap: anywhere; font: italic 1.15rem var(--font-heading) }

input {
  flex: 1;
  min-width: 0;
  height: 2.9rem;
  background: #0c131d;
  color: #fff;
  caret-color: #fff;
  font: 1.35rem var(--font-code);
}

input::placeholder { color: #76839a }

.readout { display: flex; align-items: center; gap: 0 1rem; min-height: 2.9rem; line-height: 1.35 }
.readout p { margin: 0 }
.readout [role="alert"] { flex: none; max-width: 50%; margin-left: auto }
/* Each of these keeps to one row, so that the screen doesn't jump as someone types. */
.preview { display: grid }
.preview > * { overflow: hidden; text-overflow: ellipsis; white-space: nowrap }
.preview span { color: #b9c3d3 }
/* But a girth's seams aren't in the line, so they get the rows that they need, up to five. */
.preview.girth span { max-height: 5lh; white-space: normal }
.preview.short span { color: #ff9d94; font-weight: 700 }

.too-little {
  display: block;
  padding: 0.4rem 0.8rem;
  border-radius: var(--radius);
  background: #b7271c;
  color: #fff;
}

.correcting { background: #45330f }
.keys { grid-column: 1 / -1; display: flex; align-items: center; gap: 0.5rem; overflow-x: auto }
.keys > * { position: relative; flex: none; color: #cfd5df; font-size: 0.875rem; font-weight: 400 }
.keys > span { display: flex; align-items: center; gap: 0.3rem; margin-left: auto }
.keys :global(kbd kbd) { border-color: #56657c; color: #fff }

@media (width < 75rem) {
  .keys > span { display: none }
}

@media (width < 60rem) {
  .line-bar {
    position: sticky;
    top: 0;
    z-index: 5;
    grid-template-columns: minmax(0, 1fr);
    padding-inline: 0.75rem;
  }
}

@media print {
  .line-bar { display: none }
}
