.ring { width: 100%; max-width: 17rem; margin-inline: auto }
text { text-anchor: middle; dominant-baseline: central; font-size: 11px; font-weight: 600; fill: var(--foreground) }
.track { fill: none; stroke: var(--destructive); stroke-width: 2 }
.arrow, .cite { fill: var(--destructive) }
.bond { fill: none; stroke: var(--tone); stroke-width: 14 }
.stop circle { fill: var(--tone-wash); stroke: var(--tone); stroke-width: 2 }
.middle { font: italic 12px var(--font-heading); fill: var(--muted-foreground) }
