/* Each chart sets the size and color of its own text, and so of these labels. */
.grid { stroke: var(--rule) }
.tick { text-anchor: end }
