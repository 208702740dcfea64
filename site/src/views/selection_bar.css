.bar {
  display: grid;
  gap: 0.3rem;
  align-content: center;
  min-height: 5rem;
  padding: 0.5rem 0.75rem;
  border-radius: var(--radius);
  background: var(--muted);
}

.active { background: var(--selected) }
.row { gap: 0.35rem }
p { text-align: center }
