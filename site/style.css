@import "stet/look";

@palette { color: #28508c; gray: warm }

/* By day it's ink on pattern paper, and by night chalk on navy cloth. */
:root {
  --paper: light-dark(#f3edde, #131b27);
  --sheet: light-dark(#fdfaf1, #1b2636);
  --piece: light-dark(#f6eed8, #243247);
  --ink: light-dark(#23272f, #ece6d6);
  --faint: light-dark(#675f50, #a3acba);
  --rule: light-dark(#d9cfb8, #334259);
  --out: light-dark(#1f56a8, #8fbcff);
  --in: light-dark(#1d6f4e, #7fd6ac);
  --short: light-dark(#b7271c, #ff9187);
  --query: light-dark(#8a5a00, #eec06b);
  --tone: var(--ink);
  --radius: 4px;
  --font-size: 15px;
  --font-heading: "Iowan Old Style", "Palatino Linotype", Palatino, Cambria, "Liberation Serif", serif;
  --font-code: ui-monospace, Menlo, Consolas, "DejaVu Sans Mono", monospace;
}

body { background: var(--paper); color: var(--ink) }

/* What couldn't be read is shown exactly as it was typed, spaces and all. */
q { font: italic 1.1em var(--font-heading); white-space: pre-wrap; overflow-wrap: anywhere }

kbd.shortcut kbd { font: 700 0.85rem/1.4 var(--font-code) }

.balloon {
  display: inline-grid;
  flex: none;
  place-items: center;
  min-width: 1.6rem;
  height: 1.6rem;
  border: 1.5px solid var(--tone);
  border-radius: 1rem;
  color: var(--tone);
  font: 700 0.95rem/1 var(--font-heading);
}

@media screen {
  /* An earlier fitting is on yellowed paper, so that it isn't mistaken for today's. */
  .recalling { --sheet: light-dark(#f0e2bf, #2e2a22); --piece: light-dark(#e9d8ad, #3b352a) }
  .room { display: grid; grid-template: "top" "line" "table" "entries" / minmax(0, 1fr) }
}

@media screen and (width >= 60rem) {
  .room {
    height: 100dvh;
    min-height: 34rem;
    grid-template: "top top" auto "table entries" minmax(0, 1fr) "line line" auto / minmax(0, 1fr) clamp(19rem, 28vw, 26rem);
  }
}

@media print {
  :root { --paper: #fff; --sheet: #fff }
}
