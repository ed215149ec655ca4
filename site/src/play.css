.scene { grid-area: scene; container-type: inline-size; position: relative; min-height: 0; overflow: clip; background: #17151c; }

/* The cloth darkens toward the edges, which draws the eye to the zipper. */
.scene::after {
  content: "";
  position: absolute;
  inset: 0;
  background: radial-gradient(ellipse at center, transparent 45%, #0007);
  pointer-events: none;
}

.heading {
  grid-area: heading;
  display: flex;
  flex-wrap: wrap;
  align-items: baseline;
  justify-content: space-between;
  gap: 0.2rem 1rem;
  padding: 1.1rem 1.4rem 0.5rem;
}

.heading > * { margin: 0; }
h1 { font-size: 1.7rem; }
.number { margin-right: 0.3rem; font-size: 1.05rem; font-style: italic; font-weight: 400; color: var(--primary-text); }
.record { font-size: 0.85rem; color: var(--muted-foreground); }
.advice { flex-basis: 100%; }

.controls {
  grid-area: controls;
  display: grid;
  grid-template-columns: minmax(0, 1fr);
  grid-auto-rows: max-content;
  align-content: start;
  gap: var(--controls-gap);
  padding: 0.4rem 1.4rem 1.2rem;
  overflow-y: auto;
}

.patch {
  position: absolute;
  z-index: 1;
  top: 50%;
  left: min(80%, 100% - 6.3em);
  display: grid;
  place-content: center;
  width: 11.5em;
  height: 11.5em;
  translate: -50% -50%;
  rotate: 8deg;
  border-radius: 50%;
  outline: 2px dashed #5b3a12;
  outline-offset: -0.65em;
  background: repeating-linear-gradient(60deg, #fff3 0 1px, transparent 1px 3px), #ece2cb;
  box-shadow: 0 3px 8px #0009;
  color: #3c2408;
  font: clamp(0.66rem, 2cqw, 1.25rem)/1.1 var(--font-heading);
  text-align: center;
  pointer-events: none;
}

.patch.perfect { background-color: #f4c653; }
.patch strong { font-size: 3.3em; line-height: 1; }
.patch small { max-width: 9em; margin-top: 0.45em; color: inherit; font-size: 0.82em; font-weight: 700; }

@media (prefers-reduced-motion: no-preference) {
  .patch { animation: sew-on 0.45s 0.7s backwards cubic-bezier(0.2, 1.4, 0.5, 1); }
}

@keyframes sew-on {
  from { opacity: 0; scale: 1.8; rotate: -20deg; }
}
