ol {
  flex: 1;
  display: flex;
  min-height: 4.5rem;
  max-height: 26rem;
  margin: 0;
  padding: 0;
  overflow-x: auto;
  border-inline: 6px solid #a9765a;
  border-radius: 0.4rem;
  background: #ecdfc2;
  color: var(--ink);
  forced-color-adjust: none;
  list-style: none;
  scroll-behavior: smooth;
  scrollbar-color: #a9765a #ecdfc2;
  scrollbar-width: thin;
}

li {
  flex: none;
  display: grid;
  grid-template: auto 1fr auto / 100%;
  margin: 0;
  padding: 0.15rem 0 0.25rem;
  box-shadow: inset -1px 0 #00000014;
  text-align: center;
}

li[aria-current] { background: var(--ringing); }
small { color: #5f4a3c; font-size: 0.68rem; }
b { font: 700 0.8rem/1.2 var(--font-heading); letter-spacing: -0.02em; white-space: nowrap; }

li:only-child { position: relative; }

li:only-child::after {
  content: "Your route is punched here as you play.";
  position: absolute;
  top: 50%;
  left: 5rem;
  width: 11rem;
  color: #6d5847;
  font: italic 1rem var(--font-heading);
  translate: 0 -50%;
}

.slots { position: relative; margin: 0.5rem 0 0.2rem; }
i { position: absolute; right: 0; left: 0; height: 5px; background: #33222b; }
i.struck { left: 7px; border-radius: 3px 0 0 3px; }

@media (width < 54rem) or (height < 32rem) { /* stacked */
  ol { order: 1; flex: none; height: 8rem; margin: 0.2rem 0.75rem 0.75rem; }
}
