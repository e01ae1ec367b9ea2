.dial { width: 100%; height: auto; max-width: var(--dial-size, 16rem); margin-inline: auto }

path { fill: none; stroke-width: 17; stroke-linecap: round }
.track { stroke: var(--track) }
.bled { stroke: var(--flow-medium) }
.likely { stroke: var(--window) }

.dot { fill: var(--card) }
.dot.past { fill: var(--muted-foreground) }
.dot.on-color { fill: #fff }
.now { fill: var(--card); stroke: var(--foreground); stroke-width: 4 }

text { text-anchor: middle }
.caption { font-size: 15px; fill: var(--muted-foreground) }
.count { font: 600 54px var(--font-heading); font-variant-numeric: lining-nums; fill: var(--foreground) }

/* A high-contrast theme leaves an SVG's colors alone, and these would be too faint in it. */
@media (forced-colors: active) {
  .track { stroke: CanvasText; stroke-width: 1 }
  .dot:not(.on-color) { fill: Canvas; stroke: CanvasText; r: 3px }
  .dot.past:not(.on-color), .caption, .count { fill: CanvasText }
  .now { fill: Canvas; stroke: CanvasText }
}
