.strip { display: grid; gap: 0.6rem; align-content: start; }
header { display: flex; align-items: center; contain: inline-size; }
h2 { margin: 0; overflow: hidden; font-size: 1.15rem; text-overflow: ellipsis; white-space: nowrap; }
h2 small { margin-left: 0.3rem; font: 400 0.85rem var(--font-sans); color: var(--muted-foreground); }
.halves, .links { display: flex; flex-wrap: wrap; gap: 0.3rem; }
.halves > :global(.links:not(:has(li))) { display: none; }

/* The tools give up their padding, and then Turn and Remove their icons, to stay on one line. */
.tools { container-type: inline-size; display: flex; flex-wrap: wrap; gap: 0.35rem; }

@container (width < 23rem) {
  .tools button:not(.icon) { padding-inline: 0.45rem; }
}

@container (width < 20.75rem) {
  .tools button:not(.icon) :global(svg) { display: none; }
}

/* The offer has no height of its own, so the tools stay where they are as it comes and goes. */
.loop { display: flex; align-items: center; justify-content: end; gap: 0.4rem; height: 0; }
.loop:has(p) { flex: 1 0 8.6rem; }
.loop p { margin: 0 0 0 0.4rem; color: var(--primary-text); font-size: 0.8rem; font-weight: 600; line-height: 1.1; text-align: end; }
.loop button { flex: none; height: 2rem; min-height: 0; padding: 0 0.7rem; }

.gap {
  display: grid;
  place-items: center;
  height: 2rem;
  padding-inline: 0.5rem;
  border: 1.5px dashed var(--input);
  border-radius: 0.4rem;
  color: var(--muted-foreground);
  font-size: 0.8rem;
}

.letter {
  position: relative;
  display: grid;
  place-items: center;
  width: 2rem;
  height: 2rem;
  border-radius: 0.4rem;
  background: var(--dye);
  color: #fff8ea;
  font: 700 1.15rem/1 var(--font-heading);
}

.letter[aria-pressed="true"] { box-shadow: 0 0 0 2px var(--paper), 0 0 0 4px var(--foreground); }

/* A loop's letters are hatched, and a dashed line for cutting along runs under them. */
.looped { background: repeating-linear-gradient(135deg, #0006 0 2px, transparent 2px 5px), var(--dye); }
.looped::after { content: ""; position: absolute; inset: auto -0.15rem -0.25rem; border-bottom: 3px dashed var(--foreground); pointer-events: none; }

.letter span { transition: rotate 0.3s; }
.turned { rotate: 180deg; }

.turn-mark {
  position: absolute;
  top: -0.2rem;
  right: -0.2rem;
  display: grid;
  place-items: center;
  width: 0.9rem;
  height: 0.9rem;
  border-radius: 50%;
  background: var(--foreground);
  color: var(--paper);
}

.turn-mark :global(svg) { width: 0.62rem; height: 0.62rem; stroke-width: 3.5; }

/* A row of the sortable list is its letter, with a slim handle underneath. */
.links :global(li) {
  flex-direction: column-reverse;
  gap: 0;
  min-height: 0;
  padding: 0;
  border: 0;
  background: none;
  box-shadow: none;
}

.links :global(li > button:not(.letter)) {
  width: 2rem;
  height: 0.7rem;
  min-height: 0;
  padding: 0;
  border: 0;
  background: linear-gradient(var(--input) 0 0) center / 1rem 3px no-repeat;
  opacity: 0.55;
}

.links :global(li > button:not(.letter):is(:hover, :focus-visible)) { opacity: 1; }
