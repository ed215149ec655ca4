.reading {
  display: flex;
  align-items: center;
  justify-content: space-between;
  gap: 0.6rem;
  min-height: 4.4rem;
  padding: 0.5rem 0.9rem;
  border: 1.5px dashed var(--input);
  border-radius: 0.7rem;
}

[role="status"] { display: grid; min-width: 0; gap: 0.1rem; line-height: 1.5rem; }
[role="status"] > span { font-size: 0.875rem; color: var(--muted-foreground); }
.reading > :global(:is(a, button)) { flex: none; }
.jammed { border-color: #d33; background: #dd333318; }
.closed { border-color: #2e9460; background: #2e94601c; }

@media (max-width: 52rem), (max-height: 32rem) {
  .reading { min-height: 3.6rem; padding-block: 0.15rem; }
}
