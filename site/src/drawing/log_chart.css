svg { display: block; width: 100% }
svg :global(text) { fill: var(--muted-foreground); font-size: 10.5px }
.tick { text-anchor: end }
.middle { text-anchor: middle }
svg .flag { fill: var(--foreground); font-size: 11.5px; font-weight: 700 }

.this-week { fill: var(--yellow); opacity: 0.14 }
.bar { fill: var(--day) }
.reading { fill: var(--foreground) }

polyline { fill: none; stroke-linejoin: round }
.tiredness { fill: var(--form); opacity: 0.12 }
.fitness { stroke: var(--fitness); stroke-width: 1.6 }
.form { stroke: var(--form); stroke-width: 2.2 }
.forecast { stroke-dasharray: 4 2.5 }

.pointer { stroke: var(--foreground); stroke-dasharray: 1 2 }
.saturday { fill: var(--sheet); stroke: var(--form); stroke-width: 2.5 }
