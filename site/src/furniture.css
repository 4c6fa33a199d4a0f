.wood { fill: #7a4e38; }
.dark { fill: #3a2a33; }
.stone { fill: #e7d9c3; }
.white { fill: #f3ecdd; }
.skin { fill: #eebf9b; }
.red { fill: #a8434f; }
.green { fill: #3f7560; }
.gold { fill: #dcae55; }
.copper { fill: #b9683f; }
.ginger { fill: #eda04f; }
.fire { fill: #ff9d3c; }
.glass { fill: #2b2a5e; }
.mirror { fill: #cfe0e4; stroke: #dcae55; stroke-width: 3; }

.frame, .line, .web { fill: none; stroke-linecap: round; }
.frame { stroke: #f3ecdd; stroke-width: 2.5; }
.line { stroke: #3a2a33; stroke-width: 1.5; }
.web { stroke: #f3ecdd; stroke-width: 0.7; }

.pendulum { transform-origin: 54px 72px; animation: swing 1s ease-in-out infinite alternate; }
.snore { fill: #fff; font: italic 700 15px var(--font-heading); text-anchor: middle; animation: snore 3s infinite; }

@keyframes swing {
  from { rotate: -5deg; }
  to { rotate: 5deg; }
}

@keyframes snore {
  from { opacity: 0.3; }
  40% { opacity: 1; }
  to { opacity: 0.3; translate: 3px -8px; }
}
