.plot {
  position: relative;
  height: 17rem;
  margin-left: var(--axis-width);
  border-bottom: 1px solid var(--input);
  cursor: crosshair;
  touch-action: pan-y;
  user-select: none;
}

.selection {
  position: absolute;
  inset-block: 0;
  outline: 1.5px solid var(--ring);
  border-radius: 2px;
  background: color-mix(in srgb, var(--ring) 12%, transparent);
}
