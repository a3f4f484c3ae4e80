svg { display: block; width: 100%; max-height: 60dvh; margin-inline: auto }

.arrow { fill: none; stroke: color-mix(in srgb, var(--muted-foreground) 45%, var(--sheet)); stroke-width: 1.2; transition: stroke 150ms; pointer-events: none }
.arrow.lit { stroke: var(--foreground); stroke-width: 2 }
.arrow.joint { stroke-width: 1.6; stroke-dasharray: 5 3 }

.node { cursor: pointer }
.node.bare { --tone: var(--foreground); --tint: var(--muted) }
.node rect { fill: var(--tint); transition: fill 300ms }
.node text { fill: var(--tone); font: 14px var(--font-math); text-anchor: middle; dominant-baseline: central }
.node.solid rect { fill: var(--tone) }
.node.solid text { fill: var(--sheet) }
.node.no text { text-decoration: line-through }
.node:hover rect { stroke: var(--muted-foreground); stroke-width: 1.5 }
.node.chosen rect { stroke: var(--foreground); stroke-width: 2 }

.line-number { pointer-events: none }
.line-number circle { fill: var(--foreground); stroke: var(--sheet); stroke-width: 1.5 }
.line-number text { fill: var(--sheet); font: 600 10px var(--font-sans); text-anchor: middle; dominant-baseline: central }
