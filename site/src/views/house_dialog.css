.program {
  display: grid;
  grid-template-columns: 1fr 1fr auto;
  gap: 0.6rem 0.75rem;
  align-items: end;
  padding: 0.75rem;
  border-radius: var(--radius);
  background: var(--muted);
}

.program .row { grid-column: 1 / -1; gap: 0.4rem 1rem }
