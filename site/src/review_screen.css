.review { display: grid; gap: 1rem; max-width: 58rem; margin: auto; padding: 1rem }
.scene { display: grid; overflow: hidden; border-radius: 12px }
header { text-align: center }
h2 { font-size: clamp(1.6rem, 5vw, 2.6rem) }

dl { display: flex; gap: clamp(1rem, 6vw, 4rem); justify-content: center; margin: 0; text-align: center }
dt { color: var(--muted-foreground); font-size: 0.85rem }
dd { margin: 0; font-size: 2rem; line-height: 1.1 }

ul { display: grid; grid-template-columns: repeat(auto-fit, minmax(16rem, 1fr)); gap: 0.5rem; margin: 0; padding: 0; list-style: none }
li { display: flex; gap: 0.7rem; align-items: start; margin: 0; padding: 0.7rem; border: 1px solid var(--rule); border-radius: 12px; background: var(--sheet) }
h3 { font-size: 1.2rem; line-height: 1.2 }
.truth { font-size: 0.8rem }

button { justify-self: center; height: 2.8rem; padding-inline: 2rem; font-size: 1rem; font-weight: 700 }
