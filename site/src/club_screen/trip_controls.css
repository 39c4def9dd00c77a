fieldset { display: grid; grid-template-columns: 3.4rem minmax(0, 1fr); gap: 0.25rem; align-items: baseline; margin: 0; padding: 0; border: 0 }
.choices { display: flex; flex-wrap: wrap; gap: 0.3rem; align-items: center }
small { color: var(--muted-foreground); font-size: 0.75rem }
.comfort, .worn { width: 100% }
.worn { color: var(--caution); font-weight: 600 }
.worn b { color: var(--foreground) }

label { display: flex; gap: 0.4rem; align-items: center; padding: 0.3rem 0.6rem; border: 1px solid var(--rule); border-radius: 6px; cursor: pointer }
label:has(:checked) { border-color: var(--red); background: var(--selected) }
label input { margin: 0 }

@media (width < 30rem) {
  label { padding-inline: 0.35rem; gap: 0.25rem; font-size: 0.8rem }
}
