main {
  flex: 1;
  display: grid;
  grid-template: "board heading" auto "board fields" 1fr "board buttons" auto "piano piano" auto / minmax(0, 1fr) 21rem;
  background: #1d1835;
  outline: 0;
}

.heading { grid-area: heading; display: grid; justify-items: start; gap: 0.2rem; padding: 0.4rem 1.25rem 0.7rem; }
.heading button { margin-left: -0.5rem; padding-inline: 0.5rem; color: var(--dim); }
input { width: 100%; min-width: 0; height: 2.6rem; border-color: #6f659e; background: var(--night); color: var(--cream); font: 1.4rem var(--font-heading); }
label { display: flex; flex-direction: row; align-items: center; gap: 0.5rem; width: 100%; margin-top: 0.2rem; color: var(--dim); font-size: 0.78rem; }
label input { height: auto; font: inherit; font-size: 1rem; }
aside { grid-area: fields; padding-inline: 1.25rem; }

.drawing-board { grid-area: board; display: flex; flex-direction: column; background: #231a24; }
.picture { flex: 1; position: relative; min-height: 18rem; overflow: hidden; }
.bar { display: flex; flex-wrap: wrap; align-items: center; gap: 0 1.5rem; padding: 0.3rem 1.25rem 0.5rem; }
.sentence { flex: 1 1 16rem; color: var(--dim); font-size: 0.9rem; line-height: 1.25; text-align: right; }
.refused { color: var(--ringing); font-weight: 600; }
.bar :global(.alert) { flex-basis: 100%; padding-block: 0.2rem; }

.buttons { grid-area: buttons; display: flex; gap: 0.4rem; padding: 0.7rem 1.25rem; }
.buttons :global(button) { flex: auto; padding-inline: 0.5rem; white-space: nowrap; }

/* A narrow window stacks everything, and the picture stays in view while the fields scroll under it. */
@media (width < 54rem) or (height < 32rem) { /* stacked */
  main { display: flex; flex-direction: column; }
  .heading { grid-template-columns: auto minmax(0, 1fr); align-items: center; gap: 0.2rem 0.4rem; padding: 0.4rem 0.75rem; }
  label { grid-column: 1 / -1; }
  input { font-size: 1.15rem; }
  .picture { flex: none; height: min(60vw, 36dvh); min-height: 9rem; }
  .bar { display: block; padding: 0.1rem 0.75rem 0.3rem; }
  .sentence { min-height: 2.5em; align-content: center; text-align: left; }
  .buttons, aside { padding: 0.6rem 0.75rem; }
  aside { order: 1; padding-top: 0; }
}

@media (width < 54rem) and (height >= 32rem) { /* narrow and tall */
  .drawing-board { position: sticky; top: 0; z-index: 2; }
  main :global(:is(select, button)) { scroll-margin-top: calc(min(60vw, 36dvh) + 5.5rem); }
}

/* On a phone on its side, the picture stays put, and the rest is a column beside it. */
@media (height < 32rem) and (width >= 40rem) { /* phone on its side */
  .drawing-board { position: fixed; inset: 0 var(--column) 0 0; }
  .picture { flex: 1; height: auto; }
}
