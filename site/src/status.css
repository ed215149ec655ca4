/* Each line is one height, whatever it says, so that Undo doesn't move from under the pointer. */
.reading, .aim { container-type: inline-size; }

.reading {
  display: flex;
  align-items: center;
  justify-content: space-between;
  gap: 0.6rem;
  min-height: 4.4rem;
  padding: 0.5rem 0.9rem;
  border: 1.5px dashed var(--input);
  border-radius: 0.7rem;
}

[role="status"] { display: grid; flex: 1; grid-template-columns: minmax(0, 1fr); min-width: 0; gap: 0.1rem; line-height: 1.5rem; }
[role="status"] > span { font-size: 0.875rem; color: var(--muted-foreground); }
.reading > :global(:is(a, button)) { flex: none; }

/* Its teeth line up under those of the status line. layout.css has its height, to make room for it. */
.aim { display: flex; align-items: center; min-height: var(--aim-height); margin-top: calc(-1 * var(--aim-lift)); padding-inline: calc(0.9rem + 1px); border-radius: 0.7rem; background: #8881; }
.aim strong { font-size: 0.8rem; font-weight: 500; line-height: 1.1rem; }

.jammed { border-color: #d33; background: #dd333318; }
.closed { border-color: #2e9460; background: #2e94601c; }

.tail { display: flex; justify-content: space-between; gap: 2px; height: 1.5rem; }

.more {
  flex: none;
  width: calc(var(--places) * (0.8rem + 2px) - 2px);
  height: 100%;
  min-height: 0;
  padding: 0;
  outline-offset: -1px;
  font-size: 0.75rem;
  white-space: nowrap;
}

.whole-tail { width: min(30rem, 100vw - 1.5rem); max-width: none; }
header { display: flex; flex-wrap: nowrap; align-items: start; justify-content: space-between; gap: 0.6rem; }
header button { flex: none; }
h2 { margin: 0; font-size: 1.15rem; }

/* Beside a button, the words may need three lines in the room of two. */
@container (width < 22rem) {
  .reading:is(.jammed, .closed) [role="status"] { gap: 0; line-height: 1.05; }
}

@container (width < 18.5rem) {
  .reading:is(.jammed, .closed) span { font-size: 0.75rem; }
  .aim [role="status"] { min-height: 3.8rem; align-content: center; }
}
