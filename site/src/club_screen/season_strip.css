ol {
  display: flex;
  grid-column: 1 / -1;
  gap: 4px;
  margin: 0;
  padding: 0;
  overflow-x: auto;
  list-style: none;
}

li {
  position: relative;
  display: grid;
  flex: 1 0 6.6rem;
  align-content: space-between;
  margin: 0;
  padding: 0.3rem 0.5rem;
  border: 1px solid var(--rule);
  border-radius: 8px;
  background: var(--sheet);
  line-height: 1.2;
}

li.free { flex: 0 0 3.2rem; border-style: dashed; background: none }
li.past { background: none; color: var(--muted-foreground) }
li[aria-current] { border: 1px solid var(--foreground); background: var(--foreground); color: var(--sheet) }

small { position: absolute; right: 0.45rem; bottom: 0.35rem; color: inherit; font-size: 0.68rem; opacity: 0.75 }
.title { font-size: 0.74rem; white-space: nowrap }
.purse { font-size: 1.1rem; outline-offset: 0 }
