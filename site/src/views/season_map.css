.map { position: relative; margin: 0.6rem 0 0 var(--axis-width); padding-top: 1.3rem }

svg { position: relative; display: block; width: 100%; height: 18rem; cursor: zoom-in; shape-rendering: crispEdges }
.trickle { opacity: 0.25 }

.in-view {
  fill: color-mix(in srgb, var(--ring) 15%, transparent);
  stroke: var(--foreground);
  stroke-width: 1.5;
  vector-effect: non-scaling-stroke;
}

.hours {
  position: absolute;
  inset: 1.3rem calc(100% + 0.4rem) 0 auto;
  display: flex;
  flex-direction: column;
  justify-content: space-evenly;
  color: var(--muted-foreground);
  font-size: 0.72rem;
  line-height: 0;
}
