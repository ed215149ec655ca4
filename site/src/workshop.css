.workshop {
  display: grid;
  grid-template-columns: minmax(0, 62rem);
  justify-content: center;
  align-content: start;
  gap: 1.4rem;
  padding: clamp(1rem, 4vw, 2.4rem);
  overflow-y: auto;
  background: repeating-linear-gradient(125deg, #ffffff10 0 3px, transparent 3px 7px), var(--cloth);
}

header, .findings { display: flex; flex-wrap: wrap; align-items: center; justify-content: space-between; gap: 0.8rem; }
header > :first-child { color: #fff8ea; }
header :global(button) { background: var(--paper); }
h1 { font-size: 2.1rem; }
h1, h2, p { margin: 0; color: inherit; }
p { margin-top: 0.25rem; }

.findings {
  padding: 1.2rem 1.4rem;
  border-radius: 0.8rem;
  outline: 1.5px dashed var(--input);
  outline-offset: -7px;
  background: var(--paper);
  box-shadow: 0 2px 6px #0005;
}

/* This has room for the longest verdict, so that the teeth below stay put while they're clicked. */
.findings [role="status"] { flex: 1 1 20rem; min-height: 4.6rem; align-content: center; }
.findings h2 { font-size: 1.4rem; }
.closable h2 { color: light-dark(#1d7346, #6fd69d); }
.buttons { display: flex; gap: 0.5rem; }

.bench { display: grid; grid-template-columns: repeat(auto-fill, minmax(10.2rem, 1fr)); gap: 0.8rem; outline: 0; }

.another {
  display: grid;
  place-content: center;
  justify-items: center;
  gap: 0.4rem;
  min-height: 8rem;
  border: 2px dashed #fff8;
  border-radius: 0.8rem;
  color: #fff8ea;
  font-weight: 600;
}

.another:hover { background: #fff2; }

@media (max-width: 46rem) {
  .findings [role="status"] { min-height: 7.2rem; }
}
