@import "stet/look";

@palette { color: #b4521e; gray: warm }

:root {
  --font-heading: "Iowan Old Style", "Palatino Linotype", Palatino, Georgia, "Liberation Serif", serif;
  --paper: light-dark(#f8f2e6, #1b1815);
}

body { background: var(--paper); }

/* Each segment's tape has its own dye, and each puzzle its own cloth. */
.dye-0 { --dye: #a5403a; }
.dye-1 { --dye: #2f7a5b; }
.dye-2 { --dye: #6a54b0; }
.dye-3 { --dye: #96651b; }
.dye-4 { --dye: #2d6ca6; }

.cloth-purse { --cloth: #2f4b7c; --thread: #f0a94b; }

.play { display: grid; grid-template-columns: minmax(0, 1fr) 27rem; height: 100dvh; }
.scene { position: relative; min-height: 0; overflow: hidden; }
.panel { display: grid; align-content: start; gap: 1rem; padding: 1.25rem; overflow-y: auto; }
