section {
  grid-area: piano;
  display: grid;
  grid-template-columns: min(100%, 68rem);
  justify-content: center;
  gap: 0.6rem;
  padding: 0.5rem 1.25rem 0.9rem;
  border-top: 3px solid #4a2f35;
  background: linear-gradient(#2a1b27, #1a111c);
}

.desk { display: flex; flex-wrap: wrap; align-items: end; gap: 0.5rem 1rem; }
.desk p { flex: 1 1 12rem; padding-bottom: 0.35rem; color: var(--dim); font-size: 0.9rem; line-height: 1.25; text-align: center; }
.opening, .all { display: grid; grid-auto-flow: column; grid-auto-columns: 1fr; gap: 0.4rem; }
label { gap: 0.15rem; min-width: 5.2rem; color: var(--dim); font-size: 0.78rem; }
select { width: 100%; border-color: var(--ringing); background-color: #3b2a2a; color: var(--ringing); font-size: 1rem; font-weight: 700; }
.all button { background: #4a2f45; }
.all button:hover { background: #5f3d59; }

.octaves { display: flex; forced-color-adjust: none; }
.octave { position: relative; height: clamp(6rem, 14vh, 9rem); border-top: 5px solid #9c2b3a; background: #0d0912; }

.octave button {
  position: absolute;
  top: 0;
  display: flex;
  flex-wrap: wrap;
  align-content: flex-end;
  gap: 1px;
  height: 100%;
  min-width: 0;
  min-height: 0;
  padding: 0 0 0.4rem;
  border: 1px solid #0d0912;
  border-top: 0;
  border-radius: 0 0 0.4rem 0.4rem;
  background: #f7f1e3;
  box-shadow: inset 0 -5px #0002;
  color: #5b5060;
  font-size: 0.8rem;
  line-height: 1.1;
  touch-action: manipulation;
}

.octave .black { z-index: 1; height: 58%; background: #221b2b; box-shadow: inset 0 -5px #fff2, 0 2px 4px #0007; color: #c6bdd2; font-size: 0.68rem; }
.octave [aria-checked="false"] { background: #3a3146; box-shadow: inset 0 10px 14px #0008; color: #a79db5; }
.octave .black[aria-checked="false"] { border: 1px dashed #6d6280; border-top: 0; background: #1a1421; box-shadow: none; }
.octave [aria-checked="false"] span { text-decoration: line-through; }
.octave button:focus-visible { outline: 3px solid #3b82f6; outline-offset: -4px; }

span { flex-basis: 100%; }
b { width: 1.05rem; border-radius: 50%; background: var(--ringing); color: var(--ink); font-size: 0.72rem; line-height: 1.05rem; }

@media (width < 54rem) or (height < 32rem) {
  section { flex: 1; order: 2; align-content: start; padding-inline: 0.75rem; }
  .opening, .all { flex: auto; }
}

@media (width < 44rem) or (height < 32rem) {
  .opening, .all { flex-basis: 100%; }
  .desk p { padding: 0; text-align: left; }
  .octaves { flex-direction: column; gap: 0.4rem; }
}
