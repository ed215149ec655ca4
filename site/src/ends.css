/* Only the controls themselves catch the pointer, so the slider can still be pulled. */
.ends {
  grid-area: scene;
  z-index: 1;
  display: flex;
  flex-direction: column;
  align-items: end;
  gap: 0.6rem;
  min-height: 0;
  padding: 1rem;
  pointer-events: none;
}

.panel, .offer { display: grid; gap: 0.25rem; padding: 0.25rem; border-radius: 0.7rem; background: var(--paper); box-shadow: 0 2px 6px #0008; pointer-events: auto; }

/* Top stands above Bottom, as on the zipper. */
.switch { display: grid; gap: 0.15rem; padding-bottom: 0.25rem; border-bottom: 1px solid var(--border); }
.switch button[aria-pressed="true"] { background: var(--primary); color: var(--primary-foreground); }
.offer { width: 6.4rem; }
.offer p { margin: 0.15rem 0 0; font-size: 0.8rem; font-weight: 600; line-height: 1.2; text-align: center; }

/* In a small scene, the right is for Join, and then for the badge. */
@media (max-width: 52rem), (max-height: 32rem) {
  .ends { flex-direction: row; align-items: start; justify-content: space-between; padding: 0.5rem; }
  button { padding-inline: 0.5rem; }
}

/* The picture may be hardly taller than the panel. */
@media (max-width: 52rem) and (orientation: portrait) {
  .ends { padding-block: 0.25rem; }
  .panel { gap: 0; padding: 0.2rem; }
  .switch { padding-bottom: 0; }
}

/* On a phone that's held sideways there's no cloth to spare, so they make a bar under the picture. */
@media (max-height: 32rem) and (orientation: landscape) {
  .ends { flex-direction: column-reverse; align-items: stretch; justify-content: flex-start; gap: 0; padding: 0; }
  .panel, .offer { display: flex; align-items: center; width: auto; border-radius: 0; box-shadow: none; }
  .panel { height: var(--ends-bar); }
  .switch { display: flex; flex: 2; flex-direction: row-reverse; padding: 0; border: 0; }
  .panel button, .offer p { flex: 1; min-width: 0; padding-inline: 0; }
}
