.portrait { display: block; flex: none; width: var(--portrait, 2.75rem); border-radius: 50%; background: color-mix(in srgb, var(--dancer) 20%, white) }
.shoulders { fill: var(--dancer) }
.skin { fill: var(--skin) }
.hair { fill: var(--hair) }
.braid { fill: none; stroke: var(--hair); stroke-width: 4.5; stroke-linecap: round }
.cheek { fill: #e2574c; opacity: 0.3 }
.ink { fill: #2e2430 }
.line { fill: none; stroke: #2e2430; stroke-width: 1; stroke-linecap: round }
.linen { fill: #fffdf8; stroke: #cbbfae; stroke-width: 0.7 }
.cross { fill: none; stroke: var(--dancer); stroke-width: 1.8 }
.red { fill: #cf2f2a }
.straw { fill: #e9c46a; stroke: #c09a3e; stroke-width: 0.7 }
