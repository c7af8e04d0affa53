@media screen {
  main {
    grid-area: table;
    display: grid;
    grid-template: auto minmax(0, 1fr) / minmax(0, 1fr);
    padding: 0.25rem 1.25rem 0;
  }

  .leaf {
    position: relative;
    display: grid;
    grid-template: minmax(0, 1fr) / minmax(0, 1fr);
    gap: 0.3rem;
    margin: 0;
    padding: 0.6rem 0 0.35rem;
    overflow: auto;
  }
}

@media print {
  main :global([role="tablist"]) { display: none }
}
