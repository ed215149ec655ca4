.round { --metal: #ffcb47; }
.diamond { --metal: #6fdcf2; }
.square { --metal: #ff8f85; }

.head, .stem {
  fill: var(--metal);
  stroke: color-mix(in oklab, var(--metal) 30%, #120d08);
  stroke-width: 1.3;
  stroke-linejoin: round;
}

.stem { fill: color-mix(in oklab, var(--metal) 45%, #8d8778); }
.glint { stroke: #fff; stroke-width: 2; stroke-linecap: round; opacity: 0.8; }

.wanted {
  fill: color-mix(in oklab, var(--metal) 14%, transparent);
  stroke: var(--metal);
  stroke-width: 1.6;
  stroke-dasharray: 3.5 2.5;
}

.letter {
  fill: #fff8ea;
  font: 700 19px var(--font-heading);
  text-anchor: middle;
  dominant-baseline: central;
}

/* A long row shrinks, unless it wraps. row.stet goes by these sizes to say how many teeth fit. */
.teeth { display: flex; gap: 2px; min-width: 0; overflow-x: clip; }
.wraps { flex-wrap: wrap; row-gap: 0.5rem; }
.teeth svg { width: 1.5rem; min-width: 0.8rem; height: 1.5rem; }
