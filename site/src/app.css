.page { display: flex; flex-direction: column; min-height: 100dvh; background: var(--night); color: var(--cream); }

header { display: flex; align-items: center; gap: 0.5rem 1rem; padding: 0.55rem 1.25rem; }
h1 { margin-right: auto; font-size: 1.5rem; font-style: italic; font-weight: 500; letter-spacing: 0; }
.switches { display: flex; }

.game { flex: 1; display: grid; grid-template: "stage panel" 1fr "instrument instrument" auto / minmax(0, 1fr) 21rem; }

.stage {
  grid-area: stage;
  position: relative;
  overflow: hidden;
}

.instrument {
  grid-area: instrument;
  padding: 0.6rem 1.25rem 0.9rem;
  border-top: var(--case-edge);
  background: var(--case);
  color: var(--cream);

  /* A high-contrast theme would take away what's said in color, here and in the roll and the stars. */
  forced-color-adjust: none;
}

.desk { display: flex; align-items: center; gap: 0.5rem 1rem; width: min(100%, 68rem); margin-inline: auto; }
.desk p { flex: 1; overflow-wrap: anywhere; line-height: 1.25; text-align: center; }

.working-out { flex: 1; position: relative; display: grid; place-items: center; overflow: hidden; }
.working-out p { position: relative; display: flex; align-items: center; gap: 0.6rem; padding: 1rem; font: italic 1.2rem var(--font-heading); }

/* A narrow or short window stacks everything and scrolls, apart from the keys (keyboard.css). */
@media (width < 54rem) or (height < 32rem) { /* stacked */
  header { flex-wrap: wrap; padding-inline: 0.75rem; }
  .game { display: flex; flex-direction: column; }
  .stage { height: 54vw; min-height: 9rem; max-height: min(60dvh, 100dvh - 9.5rem); }
  .instrument { display: contents; }
  .desk { flex-wrap: wrap; justify-content: space-between; gap: 0.3rem; }
  .desk { width: 100%; padding: 0.3rem 0.6rem 0; border-top: var(--case-edge); background: #241823; }
  .desk p { order: -1; flex-basis: 100%; min-height: 2.5em; align-content: center; font-size: 0.9rem; }
}

/* Three buttons and the title have to share a line. */
@media (width < 62rem) or (height < 32rem) { /* tight header */
  h1 { font-size: 1.25rem; }
  .switches > button { padding-inline: 0.45rem; }
  .switches > button > :global(svg) { display: none; }
}

@media (width < 44rem) or (height < 32rem) { /* phone */
  header { column-gap: 0; }
  h1 { flex: 1; line-height: 1; }
  .page:has(:global(.drawing-board)) :global(nav) { display: none; }
}

/* On an upright phone, the house gets what's left once the buttons under the keys are on the screen. */
@media (width < 44rem) { /* slim phone */
  header { row-gap: 0; padding-block: 0.2rem; }
  .stage { max-height: max(10rem, 100dvh - 36.25rem); }
}

/* On a phone on its side, the house and the keys stay put, and the rest is a column beside them. */
@media (height < 32rem) and (width >= 40rem) { /* phone on its side */
  .page { --column: 20rem; --keyboard-height: 11.25rem; }
  .page:has(.stage, :global(.drawing-board)) { padding-left: calc(100% - var(--column)); }
  header { gap: 0; padding-block: 0.2rem; }
  h1 { font-size: 1.05rem; }
  .stage { position: fixed; inset: 0 var(--column) var(--keyboard-height) 0; height: auto; min-height: 0; max-height: none; }
  .desk { padding-bottom: 0.3rem; }
}
