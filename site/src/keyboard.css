.keyboard {
  --mark-size: 1.55rem;
  width: min(100%, 68rem);
  margin-inline: auto;
}

/* The brackets stand on the keys that they measure. */
.brackets { position: relative; height: 3.5rem; margin: 0; padding: 0; list-style: none; }

.brackets li {
  position: absolute;
  bottom: 0;
  height: 1rem;
  margin: 0;
  color: oklch(0.62 0.02 290);
  border: 2px solid;
  border-bottom: 0;
  border-radius: 0.6rem 0.6rem 0 0;
  transition: left 0.25s, width 0.25s;
}

.brackets li.outer { height: 2.6rem; }
.brackets li.marked { color: oklch(0.82 0.14 var(--hue)); }

.mark {
  display: grid;
  place-items: center;
  width: var(--mark-size);
  height: var(--mark-size);
  border-radius: 50%;
  background: oklch(0.82 0.14 var(--hue));
  color: var(--ink);
  font-size: calc(var(--mark-size) * 0.6);
  font-weight: 700;
  line-height: 1;
}

.brackets .mark { position: absolute; top: -1px; left: 50%; translate: -50% -50%; }
.brackets li:not(.marked) .mark { background: #3d3550; color: #ddd5e8; }

/* What the keys share with the workshop's is in piano_keys.css. */
.keys { height: clamp(7.5rem, 18vh, 11rem); }
.key { flex-direction: column; align-items: center; justify-content: flex-end; gap: 2px; transition: background-color 0.15s; }
.key.black { --mark-size: 1.25rem; }
.key.missing, .silenced .key { cursor: not-allowed; }
.silenced .key:not([aria-pressed="true"]) { filter: brightness(0.7); }

.key[aria-pressed="true"] { background: var(--ringing); color: var(--ink); font-weight: 700; }
.key.leaving[aria-pressed="true"] { background: var(--fading); }
.key.black[aria-pressed="true"] { background: var(--ringing); }
.key.black.leaving[aria-pressed="true"] { background: var(--fading); }

/* A note can ring on a key that's lost. It shows as a light at the bottom of the empty slot. */
.key.missing[aria-pressed="true"] { box-shadow: inset 0 4.5rem 2.5rem -1.5rem #2a2234; }
.key.missing.black[aria-pressed="true"] { box-shadow: inset 0 2.5rem 1.5rem -1rem #1a1421; }

.marks { display: flex; gap: 2px; }
.marks .mark { box-shadow: 0 0 0 1px #0006; }
.black .marks { flex-direction: column; }

kbd {
  position: absolute;
  top: 0.3rem;
  min-width: 0;
  padding: 0;
  border: 0;
  background: none;
  box-shadow: none;
  color: inherit;
  font: 0.62rem var(--font-sans);
  opacity: 0.75;
}

.keyboard:not(.typed) kbd { display: none; }

.held { display: flex; gap: 0.3rem; margin: 0; padding: 0; list-style: none; }

.held li {
  display: grid;
  width: 4rem;
  margin: 0;
  padding: 0.25rem 0;
  border-radius: 0.45rem;
  background: var(--ringing);
  color: var(--ink);
  line-height: 1.15;
  text-align: center;
}

.held .leaving { background: var(--fading); }
.held small { color: inherit; font-size: 0.68rem; }

@media (hover: hover) {
  .keyboard:not(.silenced) .key:not(.missing):hover { filter: brightness(1.08); padding-bottom: 0.25rem; }
}

@media (width < 54rem) or (height < 32rem) { /* stacked */
  /* Every chord has to be seen as it sounds, so the keys stay on the screen as the page scrolls. */
  .keyboard { --mark-size: 1.3rem; display: contents; }
  .keys { position: sticky; inset-block: 0; z-index: 1; height: 9.5rem; }
  .brackets { height: 3rem; background: #241823; }
  .brackets li { height: 0.85rem; }
  .brackets li.outer { height: 2.25rem; }
  .key { font-size: 0.68rem; }
  .key.black { --mark-size: 1rem; height: 54%; }
  .black .name { display: none; }
  .marks { flex-direction: column; }
}

@media (width < 44rem) { /* slim phone */
  .held { gap: 0.2rem; }
  .held li { width: 3.5rem; }
  .held small { font-size: 0.62rem; }
}

@media (height < 32rem) and (width >= 40rem) { /* phone on its side */
  .keyboard { --mark-size: 1.15rem; position: fixed; inset: auto var(--column) 0 0; display: block; width: auto; }
  .keys { height: calc(var(--keyboard-height) - 3rem); }
  .held { gap: 0.2rem; }
  .held li { width: 3.1rem; }
  .held small { font-size: 0.6rem; }
}
