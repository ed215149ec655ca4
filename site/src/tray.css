/* Each segment has a column, with its turned self underneath. */
.tray {
  display: grid;
  grid-auto-flow: column;
  grid-template: auto auto / repeat(var(--count), minmax(0, 1fr));
  gap: 0.5rem;
}

.piece {
  display: grid;
  justify-items: center;
  gap: 0.15rem;
  padding: 0.55rem 0.4rem 0.3rem;
  border-radius: 0.7rem;
  background: #26222b;
  color: #f3ead8;
  box-shadow: 0 2px 0 #0009, inset 0 0 0 1px #fff1;
  touch-action: manipulation;
  transition: translate 0.1s, background 0.1s;
}

.piece:enabled:hover { background: #383240; translate: 0 -2px; }
.piece:enabled:active { translate: 0 1px; }
.piece:disabled { opacity: 1; }
.piece:disabled > *, .misfit > * { opacity: 0.3; }
.piece.hinted { box-shadow: 0 0 0 2px var(--paper), 0 0 0 5px var(--primary); }
.piece small { color: inherit; font-weight: 600; white-space: nowrap; }
svg { width: 100%; max-width: 5.6rem; height: auto; }
.patch { fill: var(--dye); }

@media (min-width: 80rem) and (min-height: 50rem) {
  .piece svg { max-width: 6.4rem; }
}
