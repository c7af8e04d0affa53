aside {
  grid-area: entries;
  display: flex;
  flex-direction: column;
  min-height: 0;
  border-left: 1px solid var(--rule);
}

header { display: flex; align-items: center; gap: 0.5rem; min-height: 2.9rem; padding: 0 1rem }
h2 { margin: 0 auto 0 0; font: italic 1.15rem var(--font-heading) }
.invitation { padding: 0.5rem 1rem; color: var(--faint); line-height: 1.7 }
ol { margin: 0; padding: 0; overflow-y: auto; list-style: none }

.entry { margin: 0; border-top: 1px solid var(--rule) }
.entry.short { --tone: var(--short) }
.entry.unread { --tone: var(--query) }
.entry.selected { background: var(--sheet); box-shadow: inset 3px 0 var(--tone) }
.entry.selected .balloon { background: var(--tone); color: var(--sheet) }

.entry > button {
  display: flex;
  align-items: baseline;
  gap: 0.65rem;
  width: 100%;
  padding: 0.45rem 1rem;
  border-radius: 0;
  outline-offset: -2px;
  text-align: left;
}

.words { display: grid; flex: 1; min-width: 0; overflow-wrap: anywhere }
.dealt { padding-left: 0.6rem; border-left: 2px solid var(--rule); font-size: 0.9rem }
.dealt b { font-weight: 400 }
.what { white-space: nowrap }
del { color: var(--faint); font-family: var(--font-code); background: none }
.flags { display: grid; flex: none; gap: 0.3rem; max-width: 5.5rem; text-align: right }
.flag { flex: none; color: var(--tone); font-weight: 700 }

@media print {
  aside { display: none }
}
