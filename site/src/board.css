.board { display: block; width: 100%; user-select: none; -webkit-user-select: none }
.ground { fill: #f3e3c3; stroke: #e0c99c; stroke-width: 1 }
.even .ground { fill: #f9eed8 }
.middle { fill: #e6cd9e; stroke: #d6b880 }
.arms { fill: none; stroke: var(--rope); stroke-width: 1.5 }
.hands { fill: #b08a4a }
.size { fill: var(--senyera-red) }
.band text { fill: white; font: 700 16px var(--font-heading) }
.band text, .given-name, .symbol { text-anchor: middle; dominant-baseline: central }
.guide { fill: var(--muted-foreground); font: italic 14px var(--font-heading) }
.guide .title { fill: #453c55; font-style: normal; font-weight: 700 }

.seat[role=button] { outline: none; cursor: pointer }
.glow, .rim, .plate { fill: none; stroke-linecap: round; transition: stroke 0.15s }
.glow { stroke: transparent; stroke-width: 48 }
.rim { stroke: var(--dancer, var(--rope)); stroke-width: 37 }
.plate { stroke: var(--dancer, var(--sheet)); stroke-width: 34 }
.given-name { fill: white; font: 600 19px var(--font-heading); pointer-events: none }
.initial text { fill: var(--dancer); font: 600 16px var(--font-sans); text-anchor: middle; dominant-baseline: central }
.initial path { stroke: var(--strike); stroke-width: 1.2; stroke-linecap: round }
.clashing rect { fill: var(--alarm) }
.clashing text { fill: white }

/* On a compact board each ring has a width of its own, and no name goes under 12 pixels. */
.compact { overflow: visible; touch-action: manipulation; -webkit-tap-highlight-color: transparent }
.compact .glow { stroke-width: var(--width) }
.compact :is([aria-pressed=true], .hinted) .glow { stroke-width: calc(var(--width) + 4px) }
.compact .rim { stroke-width: calc(var(--width) * 0.88) }
.compact .plate { stroke-width: calc(var(--width) * 0.88 - 2.5px) }
.compact .given-name { font-size: max(13px, var(--width) * 0.35) }
.compact .seat:focus-visible .rim { stroke-width: calc(var(--width) - 3px) }
.compact :is(.symbol, .initial text) { font-size: 14px }

.seat:hover .glow { stroke: color-mix(in srgb, var(--senyera-gold) 45%, transparent) }
.seat:focus-visible .rim { stroke: #2e2430; stroke-width: 40 }
.seat[aria-pressed=true] .glow { stroke: var(--senyera-gold) }
.seat.hinted .glow { stroke: var(--hint) }
[data-mark=pencilled] .rim { stroke: color-mix(in srgb, var(--dancer) 45%, white) }
[data-mark=pencilled] .plate { stroke: color-mix(in srgb, var(--dancer) 7%, white) }
[data-mark=pencilled] .given-name { fill: var(--dancer); font-style: italic; font-weight: 400 }

.disc { stroke: white; stroke-width: 1.5 }
.symbol { fill: white; font: 700 13px var(--font-sans) }
.alarm .disc { fill: var(--alarm) }
.newcomer .disc { fill: var(--senyera-gold) }
.newcomer .symbol { fill: #6b3d00 }
.has-crossings .disc { fill: var(--sheet); stroke: #6b4a2f }
.seat .has-crossings .symbol { fill: #6b4a2f; font-size: 20px }
.hand, .initial { pointer-events: none }
.hand .disc { fill: #6b4a2f }

/* The rings keep their own colors, but the guide is drawn on the page's. */
@media (forced-colors: active) {
  .guide, .guide .title { fill: CanvasText }
}
