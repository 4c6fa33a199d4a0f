h2 { font: 1.65rem var(--font-heading); outline: 0; }
p, ul { margin-block: 0.75rem; line-height: 1.4; }
ul { padding-left: 1.2rem; }
li { margin-block: 0.4rem; }
b { color: var(--ringing); font-weight: 600; }
button { display: flex; margin: 1rem 0 0 auto; }

.halves { display: flex; gap: 2rem; }
.halves > div { flex: 0 0 15rem; }
.halves > * { margin-block: 0; }
