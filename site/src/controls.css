.pad { display: flex; gap: 0.3rem; }

.pad button {
  width: 2.7rem;
  height: 2.7rem;
  border-color: #ffffff1f;
  background: none;
  color: #8d839c;
  touch-action: manipulation;
}

.pad .clear { border-color: transparent; background: var(--cream); color: var(--ink); }

@media (width < 44rem) { /* slim phone */
  .pad { gap: 0.2rem; }
  .pad button { width: 2.3rem; min-width: 0; }
}

@media (height < 32rem) and (width >= 40rem) { /* phone on its side */
  .pad { gap: 0.15rem; }
  .pad button { width: 2rem; min-width: 0; }
}
