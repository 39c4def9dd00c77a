.saturday { gap: 0.55rem; padding-block: 0.8rem }
header { display: flex; flex-wrap: wrap; gap: 0 1rem; align-items: baseline; justify-content: space-between }
header p { font-size: 0.82rem }
small { color: var(--muted-foreground); font-size: 0.75rem }

.stakes { display: grid; grid-template-columns: repeat(5, minmax(0, 1fr)); gap: 4px; margin: 0; padding: 0; list-style: none }
.stakes li { display: grid; margin: 0; padding: 0.25rem 0; border-radius: 6px; background: var(--paper); line-height: 1.25; text-align: center }
.stakes b { font-size: 1.15rem }

fieldset { display: grid; grid-template-columns: 3.4rem minmax(0, 1fr); gap: 0.25rem; align-items: baseline; margin: 0; padding: 0; border: 0 }
.choices { display: flex; flex-wrap: wrap; gap: 0.3rem; align-items: center }
.comfort, .worn { width: 100% }
.worn { color: var(--caution); font-weight: 600 }
.worn b { color: var(--foreground) }

label { display: flex; gap: 0.4rem; align-items: center; padding: 0.3rem 0.6rem; border: 1px solid var(--rule); border-radius: 6px; cursor: pointer }
label:has(:checked) { border-color: var(--red); background: var(--selected) }
label input { margin: 0 }

@media (width < 30rem) {
  .stakes span { display: grid }
  label { padding-inline: 0.35rem; gap: 0.25rem; font-size: 0.8rem }
  .rival { font-size: 0.68rem }
}

/* It takes the focus after a signing, and has to clear the bottom bar at its tallest. */
h2 { scroll-margin-block: 1rem 11rem }
h2:focus-visible { border-radius: 4px; outline: 2px solid var(--ring); outline-offset: 2px }
