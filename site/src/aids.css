.aids { display: flex; align-items: center; gap: 0.6rem; min-height: 2.4rem; }
button { flex: none; min-width: 5.8rem; }
label { font-weight: 400; }
.tip { flex: 1; font-size: 0.875rem; margin: 0; color: var(--primary-text); font-weight: 600; line-height: 1.25; }
