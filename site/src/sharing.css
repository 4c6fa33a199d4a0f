label { display: grid; gap: 0.4rem; margin-bottom: 1rem; }
