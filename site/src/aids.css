.aids { display: flex; align-items: center; gap: 0.6rem; min-height: 2.4rem; }
button { flex: none; min-width: 5.8rem; }
label { font-weight: 400; }
.tip { flex: 1; font-size: 0.875rem; margin: 0; color: var(--primary-text); font-weight: 600; line-height: 1.25; }

@media (max-width: 52rem), (max-height: 32rem) {
  label { font-size: 0.85rem; }

  /* A long hint spreads into the gaps, so the tools stay where they are when Undo puts it away. */
  .tip { margin-block: -0.3rem; font-size: 0.8rem; line-height: 1.15; }
}
