section { display: grid; grid-template-columns: minmax(0, 1fr); gap: 0.5rem; scroll-margin: 1rem }
h2 { min-width: 7.5rem }

.plot {
  position: relative;
  height: 17rem;
  margin-left: var(--axis-width);
  border-bottom: 1px solid var(--input);
  cursor: crosshair;
  touch-action: pan-y;
  user-select: none;
}
