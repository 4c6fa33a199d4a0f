.sky, .sky::before { position: absolute; inset: 0; }
.sky { background: linear-gradient(#15122b, #2b2758 65%, #4b3d72); }

.sky::before {
  content: "";
  background: linear-gradient(#5c8fd0, #e9b3b0 62%, #ffdca0);
  opacity: 0;
  transition: opacity 2.5s;
}

.sky.day::before { opacity: 1; }

i { position: absolute; border-radius: 50%; }
.star { width: 2px; height: 2px; background: #fff; animation: twinkle 3.5s infinite alternate; transition: scale 2s; }
.star:nth-child(4n) { width: 3px; height: 3px; }
.day .star { scale: 0; }

.moon, .sun { right: 6%; width: clamp(1.8rem, 6%, 4rem); aspect-ratio: 1; }
.moon { top: 9%; box-shadow: inset -0.6rem -0.35rem 0 #f7ecd4; transition: opacity 1.5s; }
.day .moon { opacity: 0; }
.sun { top: 100%; background: #fff3c4; opacity: 0; box-shadow: 0 0 3rem 1.5rem #ffe9a8; transition: top 3s ease-out, opacity 1s; }
.day .sun { top: 14%; opacity: 1; }

.sky svg { position: absolute; bottom: 0; width: 100%; height: 38%; fill: #262552; transition: fill 2.5s; }
.sky.day svg { fill: #9db58f; }

.trunk { fill: #5b3c34; }
.leaves { fill: #2c5a50; transition: fill 2.5s; }
.day .leaves { fill: #5c9c5c; }
.blossom { fill: #58807a; transition: fill 2.5s; }
.day .blossom { fill: #ffd3e0; }
.board { fill: #e7d9c3; stroke: #5b3c34; stroke-width: 2; }
text { fill: var(--ink); font: italic 700 16px var(--font-heading); text-anchor: middle; }

.flower { scale: 0.55; transition: scale 1s; }
.day .flower { scale: 1.15; }
.flower path { stroke: #3c7a4c; stroke-width: 2; }
.flower circle { fill: #ffe9a8; stroke: oklch(0.76 0.16 var(--hue)); stroke-width: 6; stroke-dasharray: 0.1 4.9; stroke-linecap: round; paint-order: stroke; }

@keyframes twinkle {
  from { opacity: 0.85; }
  to { opacity: 0.15; }
}
