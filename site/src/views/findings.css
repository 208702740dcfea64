.findings { grid-column: 1 / -1 }
h1 { font-size: 1.35rem }

/* A fitful leak makes many cards, which mustn't push the chart out of reach. */
.cards {
  display: grid;
  grid-template-columns: repeat(auto-fit, minmax(min(22rem, 100%), 1fr));
  gap: 0.75rem 1rem;
  max-height: 36rem;
  margin-top: 0.5rem;
  overflow-y: auto;
}

.card { display: grid; gap: 0.25rem; align-content: start }

.suspect {
  border-color: color-mix(in srgb, var(--color) 45%, var(--card));
  background: color-mix(in srgb, var(--color) 7%, var(--card));
}

.caveats { align-content: center; gap: 0.5rem; border-style: dashed; border-color: var(--input); background: none }
.line { display: flex; flex-wrap: wrap; gap: 0.25rem 1rem; align-items: center; justify-content: space-between }
strong { font-size: 1.1rem }
.link { font-weight: 600; text-decoration: underline }
