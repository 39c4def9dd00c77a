#week-editor {
  position: relative;
  display: grid;
  grid-template-columns: repeat(auto-fit, minmax(min(100%, 18rem), 1fr));
  gap: 0.3rem 1rem;
  align-items: start;
  margin-block: 0.15rem 0.35rem;
  padding: 0.5rem;
  border: 2px solid var(--red);
  border-radius: 8px;
  background: var(--paper);
  outline-offset: 0;
  scroll-margin-bottom: 7.5rem;
}

header { display: flex; grid-column: 1 / -1; flex-wrap: wrap; gap: 0 0.6rem; align-items: baseline; min-height: 2rem; padding-right: 3.6rem }
h3, header b { font-size: 1.15rem }
header p, .facts { color: var(--muted-foreground); font-size: 0.78rem; line-height: 1.3 }
header b { color: var(--foreground) }
.done { position: absolute; top: 0.4rem; right: 0.5rem }

.plan { display: flex; flex-direction: column; gap: 0.3rem; min-width: 0; margin: 0; padding: 0; border: 0 }
.plan :global(.shortcuts button) { height: 2rem; padding-inline: 0.5rem }
.meet { display: grid; gap: 0.35rem }
.meet :global(fieldset) { grid-template-columns: minmax(0, 1fr); gap: 0.1rem }
.beats { color: var(--foreground); font-size: 0.72rem; font-weight: 700 }

@media (width < 26rem) {
  header p { width: 100% }
  .plan :global(:is(.days, .heads)) { gap: 2px }
  .plan :global(.day) { font-size: 0.62rem }
}
