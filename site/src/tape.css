.tape { fill: #2e2a2b; stroke: #0006; }
.cloth { fill: var(--cloth); stroke: #0009; stroke-width: 2; transition: fill 0.4s; }
.fold, .stitches { fill: none; }
.fold { stroke: #fff2; stroke-width: 6; }

.stitches {
  stroke: var(--thread);
  stroke-width: 2;
  stroke-dasharray: 9 5;
  stroke-linecap: round;
}

.patch { fill: var(--dye); stroke: #0005; }
.selected .patch { fill: color-mix(in oklab, var(--dye) 80%, #fff); stroke: #fff; stroke-width: 2.5; }
.guide { stroke: #fff3; stroke-width: 1.5; stroke-dasharray: 1 5; stroke-linecap: round; }
.jam { fill: none; stroke: #ff4d4d; stroke-width: 3; stroke-linecap: round; }

@media (prefers-reduced-motion: no-preference) {
  .jam rect { animation: shudder 0.35s 0.1s; }
}

@keyframes shudder {
  20%, 60% { translate: -4px 0; }
  40%, 80% { translate: 4px 0; }
}
