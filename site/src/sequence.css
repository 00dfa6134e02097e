path { fill: none; stroke-linecap: round; stroke-linejoin: round }
.order { stroke: var(--line); stroke-width: 2 }
.order.dated { stroke-dasharray: 3 6 }
.hatch { stroke: var(--tone); stroke-width: 1.2; opacity: 0.45 }
.glyph { stroke: var(--tone-ink); stroke-width: 1.3 }

.ground { fill: var(--tone-wash); stroke: var(--edge); stroke-width: var(--edge-width) }
.tile .ground { fill: var(--card) }

text { font-size: 12.5px; fill: var(--foreground) }
.name { font: 700 16px var(--font-heading) }
.years { font-size: 11.5px; text-anchor: end; fill: var(--tone-ink) }

.phase-number rect { fill: var(--tone-ink); stroke: var(--tone-ink) }
.phase-number text { font-weight: 700; text-anchor: middle; fill: var(--card) }
.unsettled rect { fill: var(--card) }
.unsettled text { fill: var(--tone-ink) }
