.sky { fill: #bfe1ee }
.sun { fill: #fff4c9 }
.hills { fill: #a3c7c2 }
.stone { fill: #d8bd92 }
.roof { fill: #b5573a }
.shade { fill: #8a5c40; opacity: 0.75 }
.shutter { fill: #5f8a76 }
.rail { fill: none; stroke: #4d3b33; stroke-width: 1 }
.clock { fill: #fffaf0; stroke: #8a5c40; stroke-width: 1.5 }
.paving { fill: #f0dcb4 }
.curb { fill: #d9bf90 }
.shadow { fill: #6b4a2f; opacity: 0.15 }
.trunk { fill: #8d7350 }
.leaves { fill: #5f9250 }
.lit { fill: #74a85c }
.gold { fill: var(--senyera-gold) }
.red { fill: #cf2f2a }
.course { fill: none; stroke: #e4cb9b; stroke-width: 9; stroke-dasharray: 15 3; opacity: 0.55 }
