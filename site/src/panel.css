aside {
  --panel: #1d1835;
  grid-area: panel;
  display: flex;
  flex-direction: column;
  gap: 0.7rem;
  min-width: 0;
  padding: 1rem 1.25rem;
  background: var(--panel);

  /* It scrolls if it has to, and never pushes the keyboard off the screen. */
  contain: size;
  overflow-y: auto;
}

hgroup p { color: var(--dim); font-size: 0.72rem; letter-spacing: 0.1em; text-transform: uppercase; }
h2 { font: 1.65rem/1.15 var(--font-heading); letter-spacing: 0; overflow-wrap: anywhere; }
.tip { color: #ddd5e8; line-height: 1.4; }
.written { white-space: pre-wrap; overflow-wrap: anywhere; }

.verdict { display: flex; align-items: center; gap: 0.7rem; font-size: 1.5rem; background: var(--panel); forced-color-adjust: none; }
.verdict .tip { font-size: var(--font-size); }
.best { margin-left: auto; }

.tally { display: flex; flex-wrap: wrap; align-items: baseline; gap: 0 0.5rem; margin-top: auto; color: var(--dim); font-size: 0.85rem; }
.tally strong { color: var(--ringing); font: 1.6rem/1.1 var(--font-heading); }

.two-rows { display: contents; }
.buttons { display: flex; gap: 0.4rem; }
.keeping:empty { display: none; }
.buttons button { flex: auto; padding-inline: 0.5rem; white-space: nowrap; }

@media (height < 44rem) { /* tight panel */
  aside { gap: 0.35rem; padding-block: 0.5rem; }
  hgroup p { display: none; }
}

/* On a phone the tip goes above the house, and the rest goes under the keyboard. */
@media (width < 54rem) or (height < 32rem) { /* stacked */
  aside { --panel: var(--night); display: contents; }
  hgroup, .tip, .verdict, .tally, .buttons, .two-rows { margin: 0 0.75rem 0.3rem; }
  hgroup, .tip, .verdict { order: -1; }
  hgroup p { display: none; }
  h2 { font-size: 1.2rem; }

  /* Some characters are far wider or taller than a W. */
  .built { display: -webkit-box; -webkit-box-orient: vertical; -webkit-line-clamp: 2; max-height: 2.3em; overflow: hidden; }
  .written { overflow: clip; }
  .tip, .verdict .tip { font-size: 0.88rem; }
  .verdict .tip { order: 0; margin: 0; }
  .tally { margin-top: 0.3rem; }

  /* The second row may be below the screen, so "Next house" moves up to the first. */
  .two-rows { display: grid; grid-template-columns: 1fr 1fr; gap: 0.4rem; }
  .two-rows .buttons { display: contents; }
  .two-rows .primary { grid-area: 1 / 2; }
}

/* Upright, a long tip scrolls, or it would push the buttons off the screen. Half a line shows that there's more. */
@media (width < 44rem) and (height >= 32rem) { /* upright phone */
  .written { max-height: 3.5lh; overflow: hidden auto; line-height: 1.25; }
  .written:has(+ [role="alert"]) { max-height: 1.5lh; }
}

/* On its side, the buttons come before the tip. */
@media (height < 32rem) and (width >= 40rem) { /* phone on its side */
  .tip:not([role="alert"]), .verdict { order: 1; }
}
