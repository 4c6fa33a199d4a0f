section {
  grid-area: piano;
  display: grid;
  grid-template-columns: min(100%, 68rem);
  justify-content: center;
  gap: 0.6rem;
  padding: 0.5rem 1.25rem 0.9rem;
  border-top: var(--case-edge);
  background: var(--case);
}

.desk { display: flex; flex-wrap: wrap; align-items: end; gap: 0.5rem 1rem; }
.desk p { flex: 1 1 12rem; padding-bottom: 0.35rem; color: var(--dim); font-size: 0.9rem; line-height: 1.25; text-align: center; }
.opening, .all { display: grid; grid-auto-flow: column; grid-auto-columns: 1fr; gap: 0.4rem; }
label { gap: 0.15rem; min-width: 5.2rem; color: var(--dim); font-size: 0.78rem; }
select { width: 100%; border-color: var(--ringing); background-color: #3b2a2a; color: var(--ringing); font-size: 1rem; font-weight: 700; }
.all button { background: #4a2f45; }
.all button:hover { background: #5f3d59; }

/* What the keys share with the game's is in piano_keys.css. */
.octaves { display: flex; forced-color-adjust: none; }
.octave { height: clamp(6rem, 14vh, 9rem); }
.key { flex-wrap: wrap; align-content: flex-end; gap: 1px; }
.key.missing.black { border: 1px dashed #6d6280; border-top: 0; }
.missing span { text-decoration: line-through; }

span { flex-basis: 100%; }
b { width: 1.05rem; border-radius: 50%; background: var(--ringing); color: var(--ink); font-size: 0.72rem; line-height: 1.05rem; }

@media (width < 54rem) or (height < 32rem) { /* stacked */
  section { flex: 1; order: 2; align-content: start; padding-inline: 0.75rem; }
  .opening, .all { flex: auto; }
}

@media (width < 44rem) or (height < 32rem) { /* phone */
  .opening, .all { flex-basis: 100%; }
  .desk p { padding: 0; text-align: left; }
  .octaves { flex-direction: column; gap: 0.4rem; }
}
