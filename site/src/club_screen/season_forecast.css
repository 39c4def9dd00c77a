#season-forecast { display: grid; gap: 0.4rem }
#season-forecast:not(.panel) { max-width: 36rem; margin-block: 0.3rem 0.6rem }
header { display: flex; flex-wrap: wrap; gap: 0.25rem 1rem; align-items: center; justify-content: space-between }

.keys { display: flex; gap: 0.75rem; margin: 0; padding: 0; color: var(--muted-foreground); font-size: 0.75rem; list-style: none }
.keys li { display: flex; gap: 0.3rem; align-items: center; margin: 0 }
.keys li::before { content: ""; border-radius: 3px }
.form::before { width: 0.9rem; height: 3px; background: var(--form) }
.keys .meet::before { width: 10px; height: 10px; border: 2px solid var(--form); border-radius: 50% }
.field::before { width: 8px; height: 0.9rem; background: var(--fitness); opacity: 0.35 }

.caveat { color: var(--muted-foreground); font-size: 0.78rem }

.names { display: flex; flex-wrap: wrap; gap: 4px }
.names button { padding: 0 0.6rem; border: 1px solid var(--rule); border-radius: 1rem; font-size: 0.76rem }
.names [aria-pressed=true] { border-color: var(--foreground) }
