.help { width: 40rem; max-width: calc(100vw - 1.5rem); background: var(--sheet) }
h2 { font-size: 1.8rem; outline: none }
dl { display: grid; grid-template-columns: auto 1fr; gap: 0.7rem 1rem; margin: 1rem 0 }
dt { color: var(--form); font-family: var(--font-heading); font-size: 1.2rem; font-weight: 700; line-height: 1.1; text-transform: uppercase }
dd { margin: 0 }
footer { display: flex; justify-content: space-between }
