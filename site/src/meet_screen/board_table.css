.scoreboard :global(tr) { --row-background: var(--sheet) }
.scoreboard :global(:is(td, th)) { padding: 0.6rem 0.45rem; vertical-align: middle }
.scoreboard :global(tr:has(.ours)) { --row-background: #35261f }
.scoreboard :global(tr:has(.lifting)) { outline: 2px solid var(--yellow); outline-offset: -2px }

.place, .total { display: block; font-size: 1.3rem; text-align: center }
.total { color: var(--yellow) }

.name { display: grid; padding-left: 0.5rem; border-left: 4px solid; line-height: 1.25; white-space: nowrap }
.name small { color: var(--muted-foreground); font-size: 0.72rem }

.attempts { display: flex; gap: 3px }

.attempts > * {
  position: relative;
  width: 2.2rem;
  height: 1.75rem;
  border-radius: 4px;
  background: rgb(255 255 255 / 0.05);
  font-family: var(--font-heading);
  font-size: 1.05rem;
  line-height: 1.75rem;
  text-align: center;
}

.attempts .good { background: rgb(255 255 255 / 0.14) }
.attempts .counts { background: var(--chalk); color: var(--ink); font-weight: 700 }
.attempts s { background: rgb(200 55 45 / 0.25); color: #ff9d92 }

@media (width < 34rem) {
  .scoreboard :global(:is(td, th)) { padding: 0.3rem 0.15rem; font-size: 0.78rem }
  .name small { display: none }
  .attempts { gap: 2px }
  .attempts > * { width: 1.7rem; font-size: 0.92rem }
}

@media (width < 22rem) {
  .scoreboard :global(:is(td, th)) { padding-inline: 0.1rem; font-size: 0.72rem }
  .attempts > * { width: 1.45rem; font-size: 0.85rem }
}
