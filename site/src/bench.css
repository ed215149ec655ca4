.design {
  display: grid;
  grid-template-columns: 4.5rem 4.5rem;
  justify-content: center;
  gap: 0.5rem 0.35rem;
  padding: 0.7rem 0;
  border-radius: 0.8rem;
  background: #26222b;
  box-shadow: 0 2px 6px #0006;
  color: #f3ead8;
}

.even { box-shadow: 0 0 0 3px #ff8f85; }
h2, p { margin: 0; color: inherit; }
h2 { font-size: 1.4rem; }
p { grid-column: span 2; font-size: 0.85rem; text-align: center; }
.even p { color: #ff8f85; font-weight: 600; }

.tape { display: grid; grid-template-columns: 1fr 1fr; gap: 0.6rem 0.2rem; }
.run { grid-column: span 2; display: flex; flex-direction: column-reverse; height: 9rem; }
.run button { padding: 0; border-radius: 0; touch-action: manipulation; }
.run svg { display: block; width: 4.5rem; height: 2.25rem; }
.patch { fill: var(--dye); }

.step, .remove { display: grid; place-content: center; height: 2rem; border-radius: 0.4rem; color: inherit; }
.step { background: #fff1; touch-action: manipulation; }
.remove { justify-self: end; width: 2rem; }
button:enabled:hover { background: #fff3; }
button:disabled { opacity: 0.3; }
