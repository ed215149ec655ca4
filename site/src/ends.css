/* Only the controls themselves catch the pointer, so the slider can still be pulled. */
.ends {
  grid-area: scene;
  z-index: 1;
  display: flex;
  flex-direction: column;
  align-items: end;
  gap: 0.6rem;
  min-height: 0;
  padding: 1rem;
  pointer-events: none;
}

.panel, .offer { display: grid; gap: 0.25rem; padding: 0.25rem; border-radius: 0.7rem; background: var(--paper); box-shadow: 0 2px 6px #0008; pointer-events: auto; }

/* Top stands above Bottom, as on the zipper. */
.switch { display: grid; gap: 0.15rem; padding-bottom: 0.25rem; border-bottom: 1px solid var(--border); }
.switch button[aria-pressed="true"] { background: var(--primary); color: var(--primary-foreground); }

/* layout.css leaves room beside the slider for this width, and for the padding of .ends. */
.offer { width: 6.4rem; }
.offer p { margin: 0.15rem 0 0; font-size: 0.8rem; font-weight: 600; line-height: 1.2; text-align: center; }
