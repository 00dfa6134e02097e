.observation { fill: none; stroke: var(--line) }
.observation.lit { stroke: var(--foreground); stroke-width: 1.8 }

rect { fill: color-mix(in oklab, var(--tone) 36%, var(--card)); stroke: var(--edge); stroke-width: var(--edge-width) }
text { font-size: 11.5px; text-anchor: middle; fill: var(--foreground) }
circle { fill: var(--foreground); stroke: var(--paper) }

.loose rect { fill: var(--card); stroke-dasharray: 3 2 }
.lit rect { fill: var(--tone-ink); stroke-dasharray: none }
.lit text { fill: var(--card); font-weight: 700 }
