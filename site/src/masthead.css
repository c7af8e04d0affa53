/* The lower edge is marked like a tape measure, in inches, halves and eighths. */
.masthead {
  grid-area: top;
  display: flex;
  flex-wrap: wrap;
  align-items: center;
  gap: 0.4rem 0.75rem;
  padding: 0.55rem 1.25rem 1.2rem;
  background:
    linear-gradient(90deg, #3a2f12 1px, transparent 0) left bottom / 96px 11px repeat-x,
    linear-gradient(90deg, #3a2f12 1px, transparent 0) left bottom / 48px 7px repeat-x,
    linear-gradient(90deg, #3a2f12 1px, transparent 0) left bottom / 12px 4px repeat-x,
    linear-gradient(#e3c565, #e3c565) left bottom / 100% 11px no-repeat,
    var(--sheet);
}

h1 { margin: 0 0.75rem 0 0; font: small-caps 1.45rem var(--font-heading); letter-spacing: 0.04em }

.cloth {
  flex: 1 1 5rem;
  margin: 0;
  overflow: hidden;
  color: var(--faint);
  font: italic 1.05rem var(--font-heading);
  text-overflow: ellipsis;
  white-space: nowrap;
}

.alert { flex-basis: 100%; margin: 0 }
.segmented { flex-wrap: wrap }

@media print {
  .masthead { display: none }
}
