.frame { display: grid; grid-template: auto minmax(0, 1fr) / minmax(0, 1fr); height: 100dvh; }

.bar {
  display: flex;
  align-items: center;
  gap: 0.25rem;
  padding: 0.45rem 1rem 0.45rem 1.4rem;
  border-bottom: 1px solid var(--border);
}

.name { margin-right: auto; font: italic 700 1.35rem var(--font-heading); white-space: nowrap; }

@media (max-width: 40rem) {
  .bar { gap: 0; padding: 0.2rem 0.3rem 0.2rem 0.8rem; }
  .name { font-size: 1.1rem; }
  .bar > :is(a, button) { padding-inline: 0.6rem; }

  /* The icons stand alone, and screen readers still get the words. */
  .label { position: absolute; width: 1px; height: 1px; overflow: hidden; clip-path: inset(50%); }
}
