section { display: grid; grid-template-columns: minmax(0, 1fr); gap: 0.4rem }
section :global(td), section :global(th) { height: auto; padding: 0.25rem 0 }
section :global(td:last-child), section :global(th:last-child) { width: 5rem }

.leak { font-weight: 600 }

.total {
  display: grid;
  grid-template-columns: 1fr auto minmax(5rem, auto);
  font-weight: 700;
  font-variant-numeric: tabular-nums;
}

.total span:last-child { text-align: end }
