/* Only the controls themselves catch the pointer, so the slider can still be pulled. */
.ends {
  grid-area: scene;
  z-index: 1;
  display: flex;
  flex-direction: column;
  align-items: end;
  gap: 0.6rem;
  min-height: 0;
  padding: 1rem;
  pointer-events: none;
}

.panel, .offer { display: grid; gap: 0.25rem; padding: 0.25rem; border-radius: 0.7rem; background: var(--paper); box-shadow: 0 2px 6px #0008; pointer-events: auto; }

/* Top stands above Bottom, as on the zipper. */
.switch { display: grid; gap: 0.15rem; padding-bottom: 0.25rem; border-bottom: 1px solid var(--border); }
.switch button[aria-pressed="true"] { background: var(--primary); color: var(--primary-foreground); }
.offer { width: 6.4rem; }
.offer p { margin: 0.15rem 0 0; font-size: 0.8rem; font-weight: 600; line-height: 1.2; text-align: center; }

/* Over the controls, the picture may be hardly taller than the panel. The right is for Join, and
   then for the badge. */
@media (max-width: 52rem) and (orientation: portrait) {
  .ends { flex-direction: row; align-items: start; justify-content: space-between; padding: 0.25rem 0.5rem; }
  .panel { gap: 0; padding: 0.2rem; }
  .switch { padding-bottom: 0; }
  button { padding-inline: 0.5rem; }
}

/* Beside the controls, a small window has no cloth to spare. Nor has a tall one, since the slider
   grows with the height. There they make a bar, in a row of their own under the picture. */
@media ((orientation: landscape) or (width > 52rem)) and ((max-height: 32rem) or (max-width: calc(43rem + 35vh))) {
  .ends { grid-area: ends; flex-direction: column-reverse; align-items: stretch; gap: 0; padding: 0; }
  .panel, .offer { display: flex; align-items: center; width: auto; border-radius: 0; box-shadow: none; }
  .offer { padding-bottom: 0; }
  .switch { display: flex; flex: 2; flex-direction: row-reverse; padding: 0; border: 0; }
  .panel button, .offer p { flex: 1; min-width: 0; margin: 0; padding-inline: 0; }
}
