@import "stet/look";
@import "./piano_keys.css";

/* The page has three layouts, and these are all the sizes of window that any sheet asks about. A
   media query can't use a name, so each is written out and labeled, and test/layouts.mjs checks
   that it agrees with this list.

   1. Wide. The panel is beside the house, and the keys are under both. It needs no query.

   2. Stacked. Everything is in one column that scrolls, and the keys stay on the screen. A few rules
      are for just one of the reasons to stack, and a phone also has smaller parts.

     stacked             (width < 54rem) or (height < 32rem)
     narrow              (width < 54rem)
     narrow and tall     (width < 54rem) and (height >= 32rem)
     short               (height < 32rem)
     phone               (width < 44rem) or (height < 32rem)
     slim phone          (width < 44rem)
     upright phone       (width < 44rem) and (height >= 32rem)

   3. Sideways. The house and the keys stay put, and the rest is a column beside them. This is a
      stacked window and a phone too, so its rules come after theirs.

     phone on its side   (height < 32rem) and (width >= 40rem)

   These each adjust one part, in whichever layout they meet.

     tight header        (width < 62rem) or (height < 32rem)
     tight panel         (height < 44rem)
     small picture       (width < 44rem) or (height < 36rem)
     stuck keys          (height < 46rem) and (width < 54rem) and ((height >= 32rem) or (width < 40rem))
*/

@palette { color: #f2b544 }

:root {
  --font-heading: "Iowan Old Style", "Palatino Linotype", Palatino, Georgia, "Liberation Serif", serif;
  --font-size: 0.95rem;
  --ink: #241a26;
  --night: #15122b;
  --cream: #f7ecd4;
  --dim: #b7aec9;

  /* The piano's case, round the keys. */
  --case: linear-gradient(#2a1b27, #1a111c);
  --case-edge: 3px solid #4a2f35;

  /* A held note is gold, and the one that will be pushed out next is striped. */
  --ringing: #ffc552;
  --fading: repeating-linear-gradient(135deg, #ffc552 0 6px, #ffe7b3 6px 12px);
}

html, body { background: var(--night); color: var(--cream); }

/* What takes the focus is scrolled clear of the keys, which may be stuck to the bottom. */
@media (height < 46rem) and (width < 54rem) and ((height >= 32rem) or (width < 40rem)) { /* stuck keys */
  html { scroll-padding-bottom: 9.5rem; }
}

h1, h2, h3, p { margin: 0; }

/* In a group of buttons, all but the main one are purple. */
.buttons button:not(.primary) { background: #352d5e; }
.buttons button:not(.primary):enabled:hover { background: #463c7a; }

dialog { width: min(48rem, 100vw - 1.5rem); max-width: none; }
dialog, .toast { background: #241e42; }

/* At the bottom, a toast would cover the keyboard. */
.toasts { --toasts-inset: 4rem auto auto 1rem; }

/* A phone has no room to spare, so a toast or one of Stet's notices goes over the row of houses. */
@media (width < 44rem) or (height < 32rem) { /* phone */
  .toasts { --toasts-inset: 2.5rem 0.5rem auto auto; width: 19rem; }
  #notices { inset: 2.5rem 0.5rem auto auto; width: 19rem; }
}

/* The key or the arrow that a hint points to. */
.hinted { outline: 4px solid #19d3a2; outline-offset: -4px; animation: beckon 0.4s 6 alternate; }

@keyframes beckon {
  to { outline-color: #19d3a255; }
}

@media (prefers-reduced-motion: reduce) {
  *, ::before, ::after { animation: none !important; transition: none !important; }
}
