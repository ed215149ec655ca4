.frame { display: grid; grid-template: auto minmax(0, 1fr) / minmax(0, 1fr); height: 100dvh; }

.bar {
  display: flex;
  align-items: center;
  gap: 0.25rem;
  padding: 0.45rem 1rem 0.45rem 1.4rem;
  border-bottom: 1px solid var(--border);
}

.name { margin-right: auto; font: italic 700 1.35rem var(--font-heading); white-space: nowrap; }
