main {
  display: grid;
  grid-template-columns: 1fr 1fr;
  gap: 3.5rem;
  align-items: center;
  max-width: 70rem;
  margin: 7vh auto 3rem;
}

.pitch { display: grid; gap: 1.25rem }
.pitch p { font-size: 1.15rem; color: var(--muted-foreground) }
.pitch button { font-size: 1rem; min-height: 2.75rem; padding-inline: 1.25rem }
h1 { margin: 0; font-size: clamp(2.2rem, 5vw, 3.5rem); line-height: 1.05; letter-spacing: -0.03em }

figure { padding: 1.75rem; margin: 0 }
svg { width: 100%; overflow: visible }
text { font-size: 14px; font-weight: 600; fill: var(--muted-foreground) }
.reversed { fill: white }
.alarm { fill: var(--destructive) }

ol {
  grid-column: 1 / -1;
  display: grid;
  grid-template-columns: repeat(auto-fit, minmax(15rem, 1fr));
  gap: 2rem;
  padding: 0;
  list-style: none;
}

li { counter-increment: step; padding-top: 1rem; border-top: 2px solid var(--border); color: var(--muted-foreground) }
strong { display: block; font-size: 1.1rem; color: var(--foreground) }
strong::before { content: counter(step) ". "; color: var(--primary-text) }

@media (max-width: 52rem) {
  main { grid-template-columns: 1fr; gap: 2rem; margin-top: 1rem }
}
