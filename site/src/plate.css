.plate {
  display: grid;
  grid-template: minmax(0, 1fr) / minmax(0, 1fr);
  min-height: 0;
  margin: 0;
  padding: 0.3rem 0.6rem;
  border: 3px double var(--ink);
  background: var(--sheet);
  break-inside: avoid;
}

.drawing { display: grid; grid-template: minmax(0, 1fr) / auto minmax(0, 1fr) auto }

.hand {
  color: var(--faint);
  font: italic 0.95rem/1 var(--font-heading);
  text-align: center;
  writing-mode: vertical-rl;
  text-orientation: sideways;
}

.hand.left { rotate: 180deg }
svg { width: 100%; height: 100%; stroke-linejoin: round; stroke-linecap: round }
text { fill: var(--tone); font-family: var(--font-heading); text-anchor: middle }

figcaption {
  display: flex;
  flex-wrap: wrap;
  align-items: baseline;
  gap: 0 0.75rem;
  margin: 0;
  color: var(--faint);
  font: italic 0.95rem/1.6rem var(--font-heading);
}

figcaption b {
  color: var(--ink);
  font: small-caps 1.15rem var(--font-heading);
  letter-spacing: 0.08em;
}

.out { --tone: var(--out) }
.in { --tone: var(--in) }
.short { --tone: var(--short) }

.center-line { stroke: var(--faint); stroke-width: 0.8; stroke-dasharray: 18 5 2 5 }
.level { stroke: var(--rule) }
.piece { fill: var(--piece); stroke: var(--ink); stroke-width: 1.7 }
.marks { fill: none; stroke: var(--faint); stroke-width: 0.9 }
.piece-name { fill: var(--faint); font-size: 16px; font-style: italic }

.inlay { fill: var(--query); fill-opacity: 0.25; stroke: var(--faint); stroke-width: 0.7 }
.moved { fill: var(--tone); fill-opacity: 0.35 }
.named { fill: none; stroke: #f2b705; stroke-width: 14; stroke-opacity: 0.6 }
.chalk { fill: none; stroke: var(--tone); stroke-width: 2.2; stroke-dasharray: 8 5 }

.seam-label text { stroke: var(--piece); stroke-width: 5; paint-order: stroke }
.code { font: 700 18px var(--font-code) }
.spare { font: 23px var(--font-sans) }

.callout, .seam-label { cursor: pointer }
.leader { fill: none; stroke: var(--tone); stroke-width: 0.9 }
.tip { fill: var(--tone) }
.ring { fill: var(--sheet); stroke: var(--tone); stroke-width: 1.8 }
.numeral { font-size: 19px; font-weight: 700 }
.amount { font: 700 23px var(--font-sans) }
.selected .leader { stroke-width: 1.8 }
.selected .ring { fill: var(--tone) }
.selected .numeral { fill: var(--sheet) }

.unplaced {
  display: flex;
  flex: 1 1 auto;
  flex-wrap: wrap;
  justify-content: end;
  gap: 0.15rem 0.75rem;
  min-width: 0;
  margin: 0;
}

.unplaced > span { color: var(--tone); font: italic 1rem var(--font-heading); overflow-wrap: anywhere }
.unplaced .balloon { min-width: 1.3rem; height: 1.3rem; font-size: 0.85rem }
.unread { --tone: var(--query) }

/* A fitting with hundreds of notes mustn't squeeze the drawing out. */
@media screen and (width >= 60rem) {
  .unplaced { max-height: 12rem; overflow-y: auto }
}

/* On a phone the drawing scrolls sideways, since its figures would be too small to read. */
@media screen and (width < 46rem) {
  .drawing { grid-template-columns: auto 42rem auto; overflow-x: auto }
}

@media screen and (prefers-reduced-motion: no-preference) {
  .selected .ring { animation: land 0.25s ease-out }
}

@keyframes land {
  from { scale: 1.7 }
}
