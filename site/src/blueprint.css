.blueprint :global(.here .paper) { stroke: var(--ringing); stroke-width: 12; }
.blueprint :global(.here:focus-visible .paper) { stroke: #fff; }

.site { cursor: pointer; outline: 0; pointer-events: all; }
.reach { fill: none; }
.outline { fill: #15122b99; stroke: var(--cream); stroke-width: 2; stroke-dasharray: 5 4; stroke-linejoin: round; opacity: 0.6; }
.site:hover .outline { stroke: var(--ringing); opacity: 1; }

.disc circle { fill: #241a2b; stroke: var(--ringing); stroke-width: 2.5; }
.disc path { stroke: var(--ringing); stroke-width: 3.5; stroke-linecap: round; }
.plot:is(:hover, :focus-visible) circle { fill: var(--ringing); }
.plot:is(:hover, :focus-visible) path { stroke: var(--ink); }
.plot:focus-visible circle { stroke: #fff; stroke-width: 4; }
.barred:not(:focus-visible) { opacity: 0.25; }

.unreached circle { fill: #c73a3a; stroke: #fff; }
.unreached path { stroke: #fff; }

@media (width < 44rem) or (height < 36rem) { /* small picture */
  .disc { scale: 1.5; }
}
