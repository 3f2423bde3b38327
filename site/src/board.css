.board { display: block; width: 100%; user-select: none; -webkit-user-select: none }
.ground { fill: #f3e3c3; stroke: #e0c99c; stroke-width: 1 }
.even .ground { fill: #f9eed8 }
.middle { fill: #e6cd9e; stroke: #d6b880 }
.arms { fill: none; stroke: #c5a56c; stroke-width: 1.5 }
.hands { fill: #b08a4a }
.size { fill: var(--senyera-red) }
.band text { fill: white; font: 700 16px var(--font-heading) }
.band text, .seat text { text-anchor: middle; dominant-baseline: central }
.guide { fill: var(--muted-foreground); font: italic 13px var(--font-heading) }

.rim, .plate { fill: none; stroke-linecap: round }
.rim { stroke: var(--dancer, #c5a56c); stroke-width: 37 }
.plate { stroke: var(--dancer, #fffdf8); stroke-width: 34 }
.seat text { fill: white; font: 600 19px var(--font-heading); pointer-events: none }
