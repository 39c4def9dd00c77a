ol {
  display: flex;
  grid-column: 1 / -1;
  gap: 4px;
  margin: 0;
  padding: 0;
  overflow-x: auto;
  list-style: none;
}

li {
  position: relative;
  display: grid;
  flex: 1 0 6.6rem;
  margin: 0;
  border: 1px solid var(--rule);
  border-radius: 8px;
  background: var(--sheet);
  line-height: 1.2;
}

li.free { flex: 0 0 3.2rem; border-style: dashed; background: none }
li.past { background: none; color: var(--muted-foreground) }
li[aria-current] { border: 1px solid var(--foreground); background: var(--foreground); color: var(--sheet) }

/* The button is the whole box, with its border and its number. */
.fixture { display: grid; margin: -1px }
small { position: absolute; right: 0.45rem; bottom: 0.35rem; color: inherit; font-size: 0.68rem; opacity: 0.75; pointer-events: none }

button {
  display: grid;
  gap: 0;
  place-content: space-between start;
  justify-items: start;
  padding: calc(0.3rem + 1px) calc(0.5rem + 1px);
  border-radius: 8px;
  background: none;
  color: inherit;
  font: inherit;
  outline-offset: -2px;
  user-select: none;
}

.title { font-size: 0.74rem; white-space: nowrap }
.purse { font-size: 1.1rem }
#meet-details { line-height: 1.4 }
