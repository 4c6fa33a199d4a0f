main { display: grid; align-content: start; gap: 1rem; width: min(100%, 70rem); margin-inline: auto; padding: 1rem 1.25rem 2rem; outline: 0; }
h2 { font: 1.65rem/1.15 var(--font-heading); letter-spacing: 0; outline: 0; overflow-wrap: anywhere; }
.heading { display: flex; flex-wrap: wrap; align-items: center; justify-content: space-between; }
.beginnings { display: flex; flex-wrap: wrap; gap: 0.5rem; min-width: 0; }
.copy { max-width: 100%; height: auto; padding-block: 0.35rem; }
.copy span { overflow: hidden; overflow-wrap: anywhere; white-space: normal; text-align: start; }
.nothing { padding: 2rem 0; color: var(--dim); font: italic 1.15rem var(--font-heading); text-align: center; }

ul { display: grid; grid-template-columns: repeat(auto-fill, minmax(min(100%, 18rem), 1fr)); gap: 1rem; margin: 0; padding: 0; list-style: none; }
li { display: flex; flex-direction: column; gap: 0.4rem; margin: 0; padding: 0 0.9rem 0.9rem; overflow: hidden; border-radius: 0.7rem; background: #1d1835; }
h3 { margin-top: 0.3rem; overflow: hidden; font: 1.3rem/1.25 var(--font-heading); letter-spacing: 0; overflow-wrap: anywhere; }
.tip { overflow: clip; color: #ddd5e8; line-height: 1.4; white-space: pre-wrap; overflow-wrap: anywhere; }

.portrait {
  position: relative;
  height: 10rem;
  margin-inline: -0.9rem;
  overflow: hidden;
  background: linear-gradient(#221e48, #2b2758 50%, #4b3d72);
}

.portrait :global(*) { animation: none; }

.actions { display: grid; grid-template-columns: 1fr 1fr; gap: 0.4rem; margin-top: auto; }
.actions > :global(:first-child) { grid-column: 1 / -1; }

.question { width: min(26rem, 100vw - 1.5rem); }
.question p { margin-block: 0.75rem 1rem; }
.question .tip { padding-inline-start: 0.7rem; border-inline-start: 3px solid var(--ringing); }
.answers { display: flex; justify-content: flex-end; gap: 0.5rem; }

@media (width < 54rem) { /* narrow */
  main { padding-inline: 0.75rem; }
}

/* On a phone on its side, this keeps a long name and tip in view with the buttons. */
@media (height < 32rem) { /* short */
  .question { width: min(42rem, 100vw - 1.5rem); }
}
