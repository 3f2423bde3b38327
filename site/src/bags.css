.cloth { fill: var(--dancer); stroke: #fffaf0; stroke-width: 1 }
.handle { fill: none; stroke: #6b4a2f; stroke-width: 1.6 }
.stripe { stroke: white; stroke-width: 2; opacity: 0.4 }
.stick { fill: none; stroke-width: 6; stroke-linecap: round }
