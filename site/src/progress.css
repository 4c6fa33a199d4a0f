.stars { color: var(--unearned, #ffffff2b); white-space: nowrap; }
.earned { color: var(--earned, var(--ringing)); }
