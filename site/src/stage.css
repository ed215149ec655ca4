.stage { display: block; width: 100%; height: 100%; background: #17151c; user-select: none; }
.metal { stroke: #4a3510; stroke-width: 1.3; stroke-linejoin: round; }
.slider { filter: drop-shadow(0 3px 3px #000a); }
.pull { filter: drop-shadow(0 2px 1.5px #0007); }
