/* A puzzle has five layouts. A window is narrow if it's at most 52rem wide, and short if it's at
   most 32rem tall. Those are choices, which take in a phone held either way and a small tablet.

   Layout     Window                           Controls       Panel and Join   Sections below
   wide       any other                        at the right   on the cloth     none
   tall       too narrow for its height        at the right   in a bar         Bar
   small      narrow and landscape, not short  at the right   in a bar         Compact, Bar
   sideways   short and landscape              at the right   in a bar         Compact, Sideways, Bar
   stacked    narrow and portrait              underneath     on the cloth     Compact, Stacked

   Each view's own sheet is for the wide layout, and all that the others change is here. CSS can't
   give a media query a name, so this is the way to write each of them once. */

.play {
  /* status.css gives the aim these, and the stacked layout makes room for them. */
  --aim-height: 3.1rem;
  --aim-lift: 0.3rem;
  --controls-gap: 0.8rem;

  display: grid;
  grid-template: "scene heading" auto "scene controls" minmax(0, 1fr) "ends controls" auto / minmax(0, 1fr) min(28rem, 58%);
  min-height: 0;
}

/* Compact: narrow or short. The controls are smaller, and motion.stet brings the camera closer. */
@media (max-width: 52rem), (max-height: 32rem) {
  .play :global(.reading) { min-height: 3.6rem; padding-block: 0.15rem; }

  /* The pieces stand in rows, with each one's turned self beside it. The columns come in twos, so
     that no row ends between a pair. */
  .play :global(.tray) {
    --column: minmax(max(3rem, var(--share, 0%)), 1fr);
    grid-auto-flow: row;
    grid-template: none / repeat(auto-fit, var(--column) var(--column));
    gap: 0.25rem;
  }

  .play :global(.tray:has(> :nth-child(8))) { --share: 22%; }
  .play :global(.tray:has(> :nth-child(10))) { --share: 15%; }
  .play :global(.piece) { padding: 0.4rem 0.1rem 0.2rem; }
  .play :global(.piece svg) { max-height: 3.8rem; }
  .play :global(.piece small) { font-size: 0.7rem; }
  .play :global(.aids label) { font-size: 0.85rem; }

  /* A long hint spreads into the gaps, so the tools stay where they are when Undo puts it away. */
  .play :global(.tip) { margin-block: -0.3rem; font-size: 0.8rem; line-height: 1.15; }
}

/* Stacked: the picture goes above the controls, and stays in view while they scroll. */
@media (max-width: 52rem) and (orientation: portrait) {
  .play {
    --controls-gap: 0.5rem;

    /* The panel's height, with a touch screen's buttons and the padding round it, as measured. */
    --least-picture: 9.4rem;

    /* What the aim adds to the controls while it takes one line. */
    --aim-room: calc(var(--aim-height) - var(--aim-lift) + var(--controls-gap));

    /* The slider grows with the picture, and reaches 0.19 of its height from the middle. Join's
       offer and its padding take 6.9rem at the side. So the picture can be (50vw - 6.9rem) / 0.19
       tall. With the heading and the aim's room, this is a round figure a little under that. */
    --most-above-controls: calc(240vw - 27rem);
    --controls: max(21rem, 100% - var(--most-above-controls));

    grid-template:
      "heading" auto
      "scene" minmax(calc(var(--least-picture) + var(--aim-room)), 1fr)
      "controls" minmax(0, var(--controls))
      / minmax(0, 1fr);
  }

  /* The aim's room comes out of the picture, so the buttons below it stay where they are. */
  .play:has(:global(.aim)) {
    grid-template-rows: auto minmax(var(--least-picture), 1fr) minmax(0, calc(var(--controls) + var(--aim-room)));
  }

  .play :global(.heading) { padding: 0.45rem 0.8rem; gap: 0 0.6rem; }
  .play :global(h1) { font-size: 1.25rem; }
  .play :global(.number) { font-size: 0.9rem; }
  .play :global(:is(.record, .advice)) { font-size: 0.8rem; }
  .play :global(.controls) { padding: 0.55rem 0.8rem 0.8rem; }

  /* The picture may be hardly taller than the panel, so that goes to the left. The right is for
     Join, and then for the badge. */
  .play :global(.ends) { flex-direction: row; align-items: start; justify-content: space-between; padding: 0.25rem 0.5rem; }
  .play :global(.panel) { gap: 0; padding: 0.2rem; }
  .play :global(.switch) { padding-bottom: 0; }
  .play :global(.ends button) { padding-inline: 0.5rem; }
}

/* Sideways: the heading gives up its room to the segments. */
@media (max-height: 32rem) and (orientation: landscape) {
  .play { --controls-gap: 0.5rem; }
  .play :global(.heading) { padding-block: 0.3rem 0; }
  .play :global(h1) { font-size: 1.15rem; }
  .play :global(.advice:not(:has(a))) { display: none; }
}

/* Bar: the panel and Join's offer have a row of their own under the picture. That's in any window
   that isn't stacked, and is short or has too little cloth beside the slider.

   43rem is the controls' 28rem, and the offer's 6.4rem with 1rem of padding on each side of the
   slider, rounded up. The slider reaches 0.14 of the picture's height each way, which with some to
   spare is 35vh. */
@media ((orientation: landscape) or (width > 52rem)) and ((max-height: 32rem) or (max-width: calc(43rem + 35vh))) {
  .play :global(.ends) { grid-area: ends; flex-direction: column-reverse; align-items: stretch; gap: 0; padding: 0; }
  .play :global(:is(.panel, .offer)) { display: flex; align-items: center; width: auto; border-radius: 0; box-shadow: none; }
  .play :global(.offer) { padding-bottom: 0; }
  .play :global(.switch) { display: flex; flex: 2; flex-direction: row-reverse; padding: 0; border: 0; }
  .play :global(:is(.panel button, .offer p)) { flex: 1; min-width: 0; margin: 0; padding-inline: 0; }
}
