.shop {
  display: grid;
  grid-template-columns: repeat(auto-fill, minmax(13rem, 1fr));
  gap: 0.5rem;
  margin: 0;
  padding: 0;
  list-style: none;
  outline: none;
}

li {
  display: grid;
  grid-template: auto 1fr auto / 3.6rem minmax(0, 1fr);
  gap: 0.1rem 0.6rem;
  margin: 0;
  padding: 0.55rem;
  border-radius: 8px;
  background: var(--paper);
}

li svg { grid-row: span 3; padding: 3px; border-radius: 6px; background: #d9cdb6 }
li h3 { font-size: 1.08rem; line-height: 1.2 }
li p, small { color: var(--muted-foreground); font-size: 0.76rem; line-height: 1.25 }
.offer { display: flex; gap: 0.5rem; align-items: center; min-height: 2rem; margin-top: 0.2rem }
.offer button { flex: none }
.offer .warning { color: var(--caution); font-weight: 600 }

.doorstep {
  display: flex;
  gap: 0.7rem;
  align-items: center;
  padding: 0.4rem 0.8rem 0.4rem 0.5rem;
  border: 1px dashed var(--input);
  border-radius: 12px;
  font-size: 0.85rem;
}

.doorstep p { flex: 1 }
.doorstep progress { flex: none; width: min(8rem, 20%) }
.doorstep:not(.keen) :global(.portrait) { filter: grayscale(1); opacity: 0.7 }
.keen { order: -1; border: 1px solid var(--yellow); background: var(--warning-soft); font-weight: 600 }
