svg { display: block; width: 100%; overflow: visible }
svg :global(text) { fill: var(--muted-foreground); font-size: 12px }
.week, .flag { text-anchor: middle }
svg .flag { fill: var(--foreground); font-weight: 700 }

.field { fill: var(--fitness); opacity: 0.35 }
.season-line { fill: none; stroke: var(--form); stroke-width: 2; stroke-linejoin: round }
.pointer { stroke: var(--foreground); stroke-dasharray: 1 2 }
.meet { fill: var(--sheet); stroke: var(--form); stroke-width: 2.5 }

/* The picture shrinks with the window, and its numbers mustn't. */
@media (width < 30rem) {
  svg :global(text) { font-size: 17px }
}
