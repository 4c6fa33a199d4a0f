svg { position: absolute; inset: 0; width: 100%; height: 100%; overflow: visible; user-select: none; }
text { font-weight: 700; text-anchor: middle; }

.earth { fill: #231a24; }
.grass { fill: #2f5246; transition: fill 2.5s; }
.day .grass { fill: #6fa85e; }
.wall { fill: #3f2a33; }
.roof { fill: #66374a; stroke: #3f2a33; stroke-width: 4; stroke-linejoin: round; }
.tiles { stroke: #4f2b3c; stroke-width: 3; stroke-dasharray: 17 5; }
.chimney { fill: #7c4a48; }
.dormer { fill: #f3cf85; stroke: #3f2a33; stroke-width: 5; }

.room { cursor: pointer; outline: 0; }
.room:focus-visible .paper { stroke: #fff; stroke-width: 5; }
.paper { fill: var(--paper); }
.parlor { --paper: #d99a84; }
.hall { --paper: #d9b678; }
.library { --paper: #86a78d; }
.kitchen { --paper: #dcd0a4; }
.gallery { --paper: #c08590; }
.conservatory { --paper: #9cc5b6; }
.attic { --paper: #b89672; }
.cellar { --paper: #9a9094; }
.hushed { --paper: #4b5aa0; }
.garden { --paper: transparent; }
.wainscot { fill: #3a1f2a; opacity: 0.2; }
.boards { fill: #7a4e38; }

/* The piano's candle lights the room that it's in. */
.shade { fill: #1b1338; opacity: 0.3; transition: opacity 0.4s; }
.day .shade { opacity: 0.14; }
.room:hover .shade { opacity: 0.1; }
.room.here .shade { opacity: 0; }
.room-name { fill: #2a1a26; font: italic 13px var(--font-heading); text-anchor: end; }
.hushed .room-name { fill: #e6eaff; font-weight: 700; }

/* A click on a door or a staircase goes to the room behind it. */
.fittings { pointer-events: none; }

.door { --color: oklch(0.82 0.14 var(--hue)); }
.doorway { fill: #fff0c2; stroke: #2c1b25; stroke-width: 4; }
.leaf { transform-origin: -17px 0; transition: transform 0.35s; }
.leaf path { fill: oklch(0.46 0.09 var(--hue)); stroke: #2c1b25; stroke-width: 2; }
.leaf .panels { fill: #0002; stroke: #0004; }
.leaf circle { fill: #f0c96b; }
.open .leaf { transform: scaleX(0.2); }
.plaque { transform-origin: 0 38px; }
.plaque circle { fill: #241a2b; stroke: var(--color); stroke-width: 3; transition: fill 0.3s; }
.plaque text { fill: var(--color); font-size: 22px; }
.open .plaque circle { fill: var(--color); filter: drop-shadow(0 0 7px var(--color)); }
.open .plaque text { fill: var(--ink); }

.flight { fill: #7a4e38; stroke: #3f2a33; stroke-width: 2; stroke-linejoin: round; }
.rail { fill: none; stroke: #3f2a33; stroke-width: 2.5; stroke-linejoin: round; }
.sign rect { fill: #241a2b; stroke: #f7ecd4; stroke-width: 1.5; }
.sign text { fill: #f7ecd4; font-size: 16px; }

.loose-key { filter: drop-shadow(0 0 6px #ffe9a8); animation: bob 1.6s ease-in-out infinite alternate; }
.loose-key .ivory { fill: #fffaf0; stroke: #241a26; stroke-width: 1.5; }
.loose-key .ebony, .loose-key text { fill: #241a26; font-size: 17px; }

@keyframes bob {
  from { transform: translateY(-2px) rotate(-5deg); }
  to { transform: translateY(3px) rotate(3deg); }
}

/* The picture is small on a phone or in a short window, so whatever has to be read is enlarged. */
@media (width < 44rem) or (height < 36rem) { /* small picture */
  .room-name { display: none; }
  .plaque { scale: 1.55; }
  .sign, .loose-key { scale: 1.45; }
}
