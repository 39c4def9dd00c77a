.club {
  display: grid;
  grid-template-columns: minmax(0, 7fr) minmax(0, 5fr);
  gap: 0.75rem;
  align-content: start;
  align-items: start;
  max-width: 80rem;
  min-height: calc(100dvh - 7.2rem);
  margin: auto;
  padding: 0.75rem 1rem;
}

.column { display: grid; grid-template-columns: minmax(0, 1fr); gap: 0.75rem }

.scene { display: grid; overflow: hidden; border-radius: 12px }

.go-bar {
  position: sticky;
  bottom: 0;
  display: flex;
  gap: 1rem;
  align-items: center;
  justify-content: end;
  padding: 0.55rem max(1rem, 50% - 39rem);
  border-top: 1px solid var(--rule);
  background: var(--sheet);
}

.go-bar button { flex: none; height: 2.7rem; padding-inline: 1.5rem; font-size: 1rem; font-weight: 700 }

@media (width < 62rem) {
  .club { grid-template-columns: minmax(0, 1fr); padding-inline: 0.5rem }
  .go-bar { justify-content: space-between; font-size: 0.85rem }
  .go-bar button { padding-inline: 1rem }
}
