.reading {
  display: grid;
  align-content: center;
  gap: 0.1rem;
  min-height: 4.4rem;
  padding: 0.5rem 0.9rem;
  border: 1.5px dashed var(--input);
  border-radius: 0.7rem;
  line-height: 1.5rem;
}

.reading > span { color: var(--muted-foreground); }
.jammed { border-color: #d33; background: #dd333318; }
.closed { border-color: #2e9460; background: #2e94601c; }
