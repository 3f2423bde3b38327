.scene { display: block; width: 100%; border-radius: 1rem }
.trodden { fill: #e8cf9f; stroke: #dcbf87; stroke-width: 2 }
.shadow { fill: #6b4a2f; opacity: 0.18 }
.clothes { fill: var(--dancer) }
.sash { stroke: #fff6e3; stroke-width: 4 }
.leg { stroke: #3b3140; stroke-width: 6.5; stroke-linecap: round }
.espadrille { fill: #fffdf8; stroke: #8a7457; stroke-width: 0.8 }
.arm { fill: none; stroke: var(--dancer); stroke-width: 6.5; stroke-linecap: round }
.hand { fill: var(--skin) }
.name-tag rect { fill: var(--sheet); stroke: var(--dancer); stroke-width: 1 }
.name-tag text { fill: var(--dancer); font: 700 13.5px var(--font-heading); text-anchor: middle; dominant-baseline: central }
.confetti-0 { fill: #cf2f2a }
.confetti-1 { fill: var(--senyera-gold) }
.confetti-2 { fill: white }
