nav { display: flex; gap: 0.25rem; background: var(--night); forced-color-adjust: none; }

/* Each button is a little house. Its shape is a background, so that its focus ring isn't clipped. */
button {
  position: relative;
  isolation: isolate;
  display: block;
  width: 2.1rem;
  min-width: 0;
  height: 2.4rem;
  padding: 0.6rem 0 0;
  background: none;
  color: var(--dim);
  font-size: 0.85rem;
  font-weight: 600;
  line-height: 1;
  text-align: center;
}

button::before {
  content: "";
  position: absolute;
  inset: 0;
  z-index: -1;
  background: #2c2650;
  clip-path: polygon(50% 0, 100% 30%, 100% 100%, 0 100%, 0 30%);
}

button:hover::before { background: #403873; }
button[aria-current] { --earned: var(--ink); --unearned: #0003; color: var(--ink); }
button[aria-current]::before { background: var(--ringing); }
small { display: block; margin-top: 2px; font-size: 0.56rem; }

@media (width < 54rem) or (height < 32rem) { /* stacked */
  nav { order: 1; flex-basis: 100%; min-width: 0; gap: 2px; }
  button { flex: 1; width: 0; }
}
