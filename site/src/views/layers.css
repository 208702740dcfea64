svg { position: absolute; inset: 0; width: 100%; height: 100% }

.vacant, .watering {
  container-type: inline-size;
  position: absolute;
  inset-block: 0;
  overflow: hidden;
  border-top: 2px solid var(--input);
  background: color-mix(in srgb, var(--foreground) 5%, transparent);
  color: var(--muted-foreground);
  font-size: 0.7rem;
  text-align: center;
  white-space: nowrap;
}

.watering { top: 1.4rem; border-color: var(--color); background: color-mix(in srgb, var(--color) 10%, transparent) }

@container (width < 2rem) {
  .vacant span, .watering span { display: none }
}

.stack-of-uses, .lanes { position: absolute; inset: 1.4rem 0 0 }
.lanes { display: flex; flex-direction: column-reverse; gap: 2px }
.lane { position: relative; flex: 1 }

.name {
  position: absolute;
  top: 1px;
  padding-inline: 0.25rem;
  border-radius: 3px;
  background: color-mix(in srgb, var(--card) 75%, transparent);
  font-size: 0.72rem;
  font-weight: 600;
}

.level { position: absolute; inset-inline: 0; border-top: 1px solid var(--border) }
.level span { position: absolute; right: calc(100% + 0.4rem); translate: 0 -50% }

.axis { position: relative; height: 1.4rem; margin-left: var(--axis-width) }
.axis span { position: absolute; top: 0.25rem; translate: -50% }
.level span, .axis span { color: var(--muted-foreground); font-size: 0.72rem; white-space: nowrap }

.unread {
  position: absolute;
  inset: 1.4rem auto 0;
  background: repeating-linear-gradient(135deg, var(--input) 0 1px, transparent 1px 6px);
  opacity: 0.4;
}

.flag { position: absolute; inset: 1.6rem auto 0; border-left: 1.5px dashed var(--color) }
.flag.refill { top: 3rem }
.flag.nonstop { top: 4.4rem }
.flag.empty_house { top: 5.8rem }

.flag span {
  position: absolute;
  padding: 0 0.35rem;
  border-radius: 3px;
  background: color-mix(in srgb, var(--color) 22%, var(--card));
  font-size: 0.72rem;
  font-weight: 600;
  white-space: nowrap;
}

/* This name is too long for one line of a phone's chart. */
.flag.empty_house span { width: max-content; max-width: 28vw; white-space: normal }

.flipped span { right: 1.5px }
