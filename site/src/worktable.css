@media screen {
  main { grid-area: table; display: grid; grid-template: auto minmax(0, 1fr) / minmax(0, 1fr); padding: 0.25rem 1.25rem 0 }
  .leaf { position: relative; display: grid; grid-template: minmax(0, 1fr) / minmax(0, 1fr); gap: 0.5rem; margin: 0; padding: 0.75rem 0; overflow: auto }
}

@media print {
  main :global([role="tablist"]) { display: none }
}
