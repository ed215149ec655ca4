.stage {
  display: block;
  width: 100%;
  height: 100%;
  background: #17151c;
  touch-action: none;
  user-select: none;
}

/* The top is drawn upside down, apart from the tag, which then hangs from the slider. */
.turned { rotate: 180deg; }
.turned .upright { transform-origin: 0 -165px; rotate: 180deg; }
.turned .string { stroke-dasharray: 130 100; }

.metal { stroke: #4a3510; stroke-width: 1.3; stroke-linejoin: round; }
.preview { opacity: 0.6; }
.slider { filter: drop-shadow(0 3px 3px #000a); cursor: grab; }
.slider:active { cursor: grabbing; }

/* The pull lies to one side, where it hides no teeth, until it's held. */
.pull { filter: drop-shadow(0 2px 1.5px #0007); transform-origin: 0 27px; rotate: -52deg; }
.slider:active .pull { rotate: 0deg; }

.tag { transform-origin: 0 -420px; }
.tag .card { fill: #ecdfc3; }
.tag > circle { fill: #17151c; stroke: #b08b45; stroke-width: 2; }
.tag .string { stroke: #ecdfc3; stroke-width: 1.2; }
.tag text { fill: #3c2408; font: 10px var(--font-heading); text-anchor: middle; }
.tag .large { font-size: 16px; font-style: italic; font-weight: 700; }

@media (prefers-reduced-motion: no-preference) {
  .pull { transition: rotate 0.5s cubic-bezier(0.3, 1.8, 0.5, 1); }
  .tag { animation: swing 2.4s ease-out; }
  .finish { animation: appear 0.5s 0.4s backwards; }
}

@keyframes appear {
  from { opacity: 0; }
}

@keyframes swing {
  0% { rotate: 3deg; }
  30% { rotate: -2deg; }
  60% { rotate: 1deg; }
}
