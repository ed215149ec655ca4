.shelf { width: min(58rem, 100vw - 1.5rem); max-width: none; }
header { display: flex; align-items: center; justify-content: space-between; }
h2 { margin: 0; font-size: 1.5rem; }
h2 small { margin-left: 0.4rem; font: 400 0.9rem var(--font-sans); color: var(--muted-foreground); }

.swatches {
  display: grid;
  grid-template-columns: repeat(auto-fill, minmax(clamp(8.5rem, 22vw, 12rem), 1fr));
  gap: 0.8rem;
}

.swatch {
  display: grid;
  gap: 0.45rem;
  padding: 0.85rem 0.95rem;
  border-radius: 0.7rem;
  background: repeating-linear-gradient(125deg, #ffffff10 0 2px, transparent 2px 5px), var(--cloth);
  color: #fff;
  text-decoration: none;
  position: relative;
  transition: translate 0.1s;
}

.swatch::after {
  content: "";
  position: absolute;
  inset: 5px;
  border: 1.5px dashed var(--thread);
  border-radius: 0.45rem;
}

.swatch:hover { translate: 0 -2px; }
.swatch[aria-current] { box-shadow: 0 0 0 2px var(--paper), 0 0 0 4px var(--foreground); }
.swatch strong { font: 700 1.1rem var(--font-heading); }
.swatch small { color: inherit; }
.swatch .done { color: #ffd970; font-weight: 700; }

.pieces {
  display: flex;
  justify-content: center;
  gap: 0.4rem;
  height: 3.8rem;
  padding: 0.35rem;
  border-radius: 0.4rem;
  background: #17151ce0;
}

.pieces :global(svg) { min-width: 0; max-width: 3.2rem; height: 100%; }
