.planner { display: grid; gap: 0; min-width: 0; margin: 0; padding: 0; border: 0 }

.lifter {
  display: grid;
  grid-template: "who days outlook" auto "who shortcuts outlook" auto / 8.2rem minmax(0, 1fr) 4.6rem;
  gap: 0.25rem 0.6rem;
  align-items: center;
  margin-inline: -0.5rem;
  padding: 0.35rem 0.5rem;
  border-radius: 8px;
}

.lifter.chosen { background: var(--paper) }

.who { grid-area: who; display: flex; gap: 0.45rem; align-items: center; justify-content: start; padding: 0; background: none; text-align: start }
.who span, .outlook { display: grid; line-height: 1.2 }
.name { font-size: 1.25rem }
small { color: var(--muted-foreground); font-size: 0.75rem; font-weight: 400; white-space: nowrap }

.outlook { grid-area: outlook; text-align: end }
.forecast { font-size: 1.45rem; line-height: 1.1 }

.planner :global(.heads) { margin-inline: 8.8rem 5.2rem }
.lifter :global(.days) { grid-area: days }
.lifter :global(.shortcuts) { grid-area: shortcuts }

@media (width < 42rem) {
  .lifter { grid-template: "who outlook" "days days" "shortcuts shortcuts" / minmax(0, 1fr) auto }
  .planner :global(.heads) { margin-inline: 0 }
}
