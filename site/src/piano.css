.piano { translate: var(--x) var(--y); transition: translate 0.34s ease-in-out; }
.piano:has(.climb) { transition-duration: 0.55s; }

.shadow { fill: #0004; }
.case { fill: #2b1a22; stroke: #a9765a; stroke-width: 1.3; stroke-linejoin: round; }
.ivories, .eyes ellipse { fill: #fffaf0; }
.ebonies { stroke: #1a1118; stroke-width: 3.2; }
.eyes { transform-origin: 0 -48px; animation: blink 5s infinite; }
.eyes circle { fill: #1a1118; }
.brass { fill: #e5b654; }
.flame { fill: #ffd166; filter: drop-shadow(0 0 5px #ffb733); }
.quaver { fill: #fff3cf; stroke: #241a26; opacity: 0; animation: float 1.2s ease-out; }

.sing { animation: sing 0.35s; }
.trundle { animation: trundle 0.34s; }
.climb { animation: climb 0.55s ease-in-out; }
.balk { animation: balk 0.3s; }

@keyframes blink {
  0%, 95%, 100% { scale: 1 1; }
  97.5% { scale: 1 0.1; }
}

@keyframes float {
  from { opacity: 1; }
  to { opacity: 0; translate: 14px -26px; }
}

@keyframes sing {
  30% { scale: 1.07 0.91; }
  65% { scale: 0.97 1.05; }
}

@keyframes trundle {
  30% { rotate: -2.5deg; }
  70% { rotate: 2deg; }
}

/* The stairs double back, so the piano swings out to their landing on its way. */
@keyframes climb {
  25% { rotate: 18deg; }
  50% { translate: -74px 0; }
  75% { rotate: -18deg; }
}

@keyframes balk {
  20%, 60% { translate: -4px 0; }
  40%, 80% { translate: 4px 0; }
}
