aside {
  grid-area: panel;
  display: flex;
  flex-direction: column;
  gap: 0.7rem;
  min-width: 0;
  padding: 1rem 1.25rem;
  background: #1d1835;
}

hgroup p { color: var(--dim); font-size: 0.72rem; letter-spacing: 0.1em; text-transform: uppercase; }
h2 { font: 1.65rem/1.15 var(--font-heading); letter-spacing: 0; }
.tip { color: #ddd5e8; line-height: 1.4; }

.verdict { display: flex; align-items: center; gap: 0.7rem; font-size: 1.5rem; }
.verdict .tip { font-size: var(--font-size); }
.best { margin-left: auto; }

.tally { display: flex; flex-wrap: wrap; align-items: baseline; gap: 0 0.5rem; margin-top: auto; color: var(--dim); font-size: 0.85rem; }
.tally strong { color: var(--ringing); font: 1.6rem/1.1 var(--font-heading); }

.buttons { display: flex; gap: 0.4rem; }
.buttons button { flex: 1; padding-inline: 0.5rem; white-space: nowrap; }

@media (width < 54rem) {
  .tally { margin-top: 0; }
}
