.meet {
  display: grid;
  grid-template-columns: minmax(0, 1fr) 34rem;
  gap: 0.75rem 1rem;
  align-items: start;
  max-width: 80rem;
  margin: auto;
  padding: 1rem;
}

.column { display: grid; grid-template-columns: minmax(0, 1fr); gap: 0.75rem }

.board { overflow: hidden; padding: 0.4rem 0.7rem }

/* It keeps its height between lifts, so that nothing below it jumps. */
.desk { min-height: 12.4rem; gap: 0.5rem }
.desk header { display: flex; flex-wrap: wrap; gap: 0 1rem; align-items: baseline; justify-content: space-between }

#verdict { padding-top: 1.2rem; font-size: 1.05rem; text-align: center }
#verdict b { display: block; font-size: 2.4rem; text-transform: uppercase }

#placings { margin: 0; padding: 0; list-style: none }
#placings li { margin: 0 }
.home { justify-self: end; height: 2.8rem; padding-inline: 1.4rem; font-size: 1rem; font-weight: 700 }

#purse { font-size: 0.85rem }
.pace { display: flex; align-items: center; justify-content: space-between }

@media (width < 66rem) {
  .meet { grid-template-columns: minmax(0, 1fr); max-width: 44rem; padding: 0.5rem }
}

@media (width < 34rem) {
  .board { padding-inline: 0.4rem }
  .desk { min-height: 17rem }
}
