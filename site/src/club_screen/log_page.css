.log { gap: 0.5rem; scroll-margin-block: 1rem 5rem }
header, footer { display: flex; flex-wrap: wrap; gap: 0.25rem 1rem; align-items: center; justify-content: space-between }
footer { font-size: 0.85rem }

/* Beside the season this panel sticks by its foot, so a longer verdict mustn't make it taller. */
#fit { flex: 1 1 21.5rem }
#fit span { display: block }
.loose { color: var(--caution) }

.keys { display: flex; gap: 0.75rem; margin: 0; padding: 0; color: var(--muted-foreground); font-size: 0.75rem; list-style: none }
.keys li { display: flex; gap: 0.3rem; align-items: center; margin: 0 }
.keys li::before { content: ""; width: 0.9rem; height: 3px; border-radius: 3px }
.keys .dot::before { width: 7px; height: 7px; background: var(--foreground) }
.keys .form::before { background: var(--form) }
.keys .fitness::before { background: var(--fitness) }

.dials { display: grid; grid-template-columns: repeat(3, minmax(0, 1fr)); gap: 0.9rem; align-items: end }
.dials label { gap: 0; font-size: 0.82rem; font-weight: 400 }
.dials input { width: 100% }

@media (width < 30rem) {
  .dials b { display: block }
}
