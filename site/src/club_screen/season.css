.hint { margin-block: 0.2rem 0.4rem; color: var(--muted-foreground); font-size: 0.8rem }

.season { container-type: inline-size; outline: none; overflow: visible; border: 0; border-radius: 0 }
.season :global(table) { width: 100%; table-layout: fixed }
.season :global(tr) { --row-background: var(--sheet) }
.season :global(:is(th, td)) { height: auto; padding: 2px; vertical-align: top; white-space: normal }
.season :global(th) { position: sticky; top: 0; z-index: 1; padding: 0.2rem 0.4rem; background: var(--sheet) }
.season :global(th:first-child) { width: 6.6rem }
.season :global(:is(th, td):first-child) { text-align: start }
.season :global(th:last-child) { width: 5.2rem }

.heading { display: flex; gap: 0.3rem; align-items: baseline; padding-top: 0.15rem; font-size: 0.76rem; font-weight: 600; line-height: 1.2 }
.heading b { flex: none; width: 1.4rem; border-radius: 5px; font-size: 1.1rem; text-align: center }
.heading.now b { background: var(--foreground); color: var(--sheet) }
small { color: var(--muted-foreground); font-size: 0.72rem; font-weight: 400 }
.heading small { display: block }

.money { display: grid; padding-top: 0.25rem; font-size: 0.82rem; line-height: 1.25; text-align: end; white-space: nowrap }
.money b { color: var(--foreground) }

.cell {
  display: block;
  width: 100%;
  height: auto;
  padding: 0.15rem 0.25rem 0.25rem;
  border: 1px solid transparent;
  border-radius: 6px;
  background: none;
  line-height: 1.15;
  text-align: start;
  white-space: normal;
  outline-offset: 0;
  touch-action: manipulation;
}

.cell:hover { background: var(--paper) }
.cell.going { border-color: var(--input); background: var(--paper) }
.cell.pencilled { border: 1px dashed var(--foreground) }

.cell[aria-expanded=true] { border-color: var(--red); background: var(--selected); box-shadow: 0 0 0 1px var(--red) }

.about { display: grid; grid-template-columns: minmax(0, 1fr); gap: 2px }
.who { display: none }
.total { font-size: 1.1rem }
.plan { display: flex; gap: 0.2rem; align-items: center }
.plan :global(svg) { width: 0.7rem; height: 0.7rem }
.pencilled .plan { color: var(--foreground) }
.worn { color: var(--caution); font-size: 0.68rem; font-weight: 600 }

.days { display: grid; grid-template-columns: repeat(6, minmax(0, 1fr)); gap: 1px; max-width: 7.5rem }
.days span { border-radius: 2px; background: var(--day); color: var(--on-day); font-size: 0.58rem; font-weight: 700; line-height: 0.8rem; text-align: center }

/* With less room, each week is a card, with its heading and money above its lifters. */
@container (width < 42rem) {
  .season :global(:is(table, tbody)) { display: block }
  .season :global(thead) { display: none }
  .season :global(tr) { display: grid; grid-template-columns: repeat(6, minmax(0, 1fr)); height: auto; padding-block: 0.3rem; border-top: 1px solid var(--rule) }
  .season :global(td) { display: grid; grid-column: span 2; border: 0 }
  .season :global(td:first-child) { grid-area: 1 / 1 / 2 / 5 }
  .season :global(td:last-child) { grid-area: 1 / 5 / 2 / 7 }
  .season tr.editing { display: block; padding: 0; border: 0 }
  .heading { font-size: 0.9rem }
  .heading small { display: inline }
  .cell { display: grid; place-content: start stretch }
  .who { display: block; color: var(--foreground); font-weight: 600 }
}

@container (30rem <= width < 42rem) {
  .crowded :global(td:not(:first-child, :last-child)) { grid-column: span 1 }
}
