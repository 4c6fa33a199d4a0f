.standing { display: flex; flex-wrap: wrap; align-items: center; justify-content: space-between; gap: 0 0.6rem; min-height: 1.9rem; }
.answer { color: var(--dim); font-size: 0.88rem; }
.answer b, .closed { color: var(--ringing); font: 1.25rem var(--font-heading); }
.answer.closed { color: #ffa9a0; font-size: 1.25rem; }
.waiting, .score { display: flex; align-items: center; gap: 0.4rem; }
.score { background: inherit; forced-color-adjust: none; }
.best { order: -1; color: var(--dim); font-size: 0.8rem; }
