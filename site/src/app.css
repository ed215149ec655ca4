.broken { display: grid; place-content: center; justify-items: center; gap: 0.8rem; padding: 1.5rem; text-align: center; }
