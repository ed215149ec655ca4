.help { width: min(40rem, 100vw - 1.5rem); max-width: none; }
header { display: flex; align-items: center; justify-content: space-between; }
h2 { margin: 0; font-size: 1.5rem; }
h3 { margin: 0 0 0.3rem; }
ol, ul { display: grid; gap: 0.6rem; padding-left: 1.3rem; }
li { margin: 0; }

.turning {
  display: flex;
  align-items: center;
  gap: 1.2rem;
  width: fit-content;
  margin-top: 0.5rem;
  padding: 0.6rem 1rem;
  border-radius: 0.7rem;
  background: #26222b;
  color: #f3ead8;
}

section :global(dl) { display: grid; grid-template-columns: 1fr 1fr; gap: 0 2rem; }
