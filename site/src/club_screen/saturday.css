.saturday { gap: 0.55rem; padding-block: 0.8rem }
header { display: flex; flex-wrap: wrap; gap: 0 1rem; align-items: baseline; justify-content: space-between }
header p { font-size: 0.82rem }
small { color: var(--muted-foreground); font-size: 0.75rem }

.stakes { display: grid; grid-template-columns: repeat(5, minmax(0, 1fr)); gap: 4px; margin: 0; padding: 0; list-style: none }
.stakes li { display: grid; margin: 0; padding: 0.25rem 0; border-radius: 6px; background: var(--paper); line-height: 1.25; text-align: center }
.stakes b { font-size: 1.15rem }

@media (width < 30rem) {
  .stakes span { display: grid }
  .rival { font-size: 0.68rem }
}

/* It takes the focus after a signing, and has to clear the bottom bar at its tallest. */
h2 { scroll-margin-block: 1rem 11rem }
h2:focus-visible { border-radius: 4px; outline: 2px solid var(--ring); outline-offset: 2px }
