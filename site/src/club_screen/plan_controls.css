.days, .heads { display: grid; grid-template-columns: repeat(6, minmax(0, 1fr)); gap: 4px; text-align: center }

.day {
  display: grid;
  place-items: center;
  height: 2.3rem;
  padding: 0;
  border-radius: 6px;
  background: var(--day);
  color: var(--on-day);
  font-size: 0.78rem;
  font-weight: 700;
  opacity: 1;
  transition: translate 0.15s, filter 0.15s;
  user-select: none;
  touch-action: manipulation;
}

button.day:hover { filter: brightness(1.08) }
.day.now { translate: 0 -4px; outline: 2px solid var(--foreground) }

.shortcuts { display: flex; flex-wrap: wrap; gap: 4px; align-items: center }
.shortcuts:focus-visible { border-radius: 1rem; outline: 2px solid var(--ring); outline-offset: 2px }
.shortcuts button { min-height: 1.5rem; height: 1.5rem; padding: 0 0.6rem; border: 1px solid var(--rule); border-radius: 1rem; font-size: 0.76rem }
.shortcuts [aria-pressed=true] { border-color: var(--foreground); background: var(--sheet) }
.pencil { color: var(--muted-foreground); font-size: 0.75rem; font-weight: 400; white-space: nowrap }

.legend {
  display: grid;
  grid-template-columns: repeat(auto-fill, minmax(17rem, 1fr));
  gap: 0.15rem 0.75rem;
  margin: 0.5rem 0 0;
  padding: 0.6rem 0 0;
  border-top: 1px solid var(--rule);
  color: var(--muted-foreground);
  font-size: 0.78rem;
  list-style: none;
}

.legend li { margin: 0 }
.legend b { color: var(--foreground) }

.key::before {
  content: "";
  display: inline-block;
  width: 0.65rem;
  height: 0.65rem;
  margin-right: 0.35rem;
  border-radius: 3px;
  background: var(--day);
}

@media (width < 42rem) {
  .day { height: 2.6rem; font-size: 0.7rem }
}
