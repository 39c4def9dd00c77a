.club {
  display: grid;
  grid-template-columns: minmax(0, 7fr) minmax(0, 5fr);
  gap: 0.75rem;
  align-content: start;
  align-items: start;
  max-width: 80rem;
  min-height: calc(100dvh - 7.2rem);
  margin: auto;
  padding: 0.75rem 1rem;
}

.column { display: grid; grid-template-columns: minmax(0, 1fr); gap: 0.75rem }

/* The notebook stays in sight beside a long list of lifters. It slides on a rail, below the calendar. */
.rail { display: grid; grid-template-columns: minmax(0, 1fr); align-self: stretch; align-items: start }
.side { position: sticky; top: min(0.75rem, 100dvh - 46rem) }

/* Beside the season it sticks by its foot, which keeps the sliders in sight too. */
.side:has(:global(#season-forecast)) { top: auto; bottom: 4.5rem; align-self: end; align-content: start; min-height: calc(100dvh - 5.25rem) }

.scene { display: grid; overflow: hidden; border-radius: 12px }

.desk { gap: 0.5rem; padding-block: 0.25rem 0.75rem }
.desk :global([role=tabpanel]) { min-width: 0; margin: 0; padding: 0 }

.go-bar {
  display: flex;
  gap: 1rem;
  align-items: center;
  justify-content: end;
  padding: 0.55rem max(1rem, 50% - 39rem);
  border-top: 1px solid var(--rule);
  background: var(--sheet);
}

.go-bar button { flex: none; height: 2.7rem; padding-inline: 1.5rem; font-size: 1rem; font-weight: 700 }

@media (width < 62rem) {
  .club { grid-template-columns: minmax(0, 1fr); padding-inline: 0.5rem }

  /* In one column, the meet comes before the plan, and the notebook after it. */
  .column, .rail { display: contents }
  .club > :global(ol), .scene { order: -2 }
  .desk { order: 1 }
  .side > :global(:is(.log, .doorstep:not(.keen))) { order: 2 }

  .go-bar { justify-content: space-between; font-size: 0.85rem }
  .go-bar button { padding-inline: 1rem }
}

@media (width < 26rem) {
  .desk :global([role=tablist]) { gap: 0.25rem; justify-content: space-between }

  /* The bill and its warnings need the room. */
  .go-bar { gap: 0.5rem; padding-inline: 0.5rem }
  .go-bar button { width: 6.4rem; padding-inline: 0.5rem; line-height: 1.1; white-space: normal }
}
