.top-bar {
  display: flex;
  flex-wrap: wrap;
  gap: 0.25rem 1.5rem;
  align-items: center;
  padding: 0.45rem max(1rem, 50% - 39rem);
  background: var(--ink);
  color: var(--chalk);
}

h1 { display: flex; flex: 1; gap: 0.5rem; align-items: center; font-size: 1.55rem; white-space: nowrap }
h1 img { width: 2.2rem }
dl { display: flex; gap: 1.5rem; margin: 0 }
dl div { display: flex; gap: 0.4rem; align-items: baseline }
dt { color: #b9ad9b; font-size: 0.8rem }
dd { margin: 0; color: inherit; font-size: 1.3rem; white-space: nowrap }
button { border: 1px solid #5a5047; color: inherit }
button:hover { background: #3a332d }
#cash { color: var(--yellow) }

#dropped { padding-inline: max(1rem, 50% - 39rem); border-radius: 0; font-weight: 600 }

@media (width < 50rem) {
  h1 { font-size: 1.3rem }
  dl { order: 1; flex-wrap: wrap; width: 100%; gap: 0 0.5rem; justify-content: space-between }
  dd { font-size: 1.1rem }
}
