.call { display: grid; gap: 0.6rem; max-width: none; margin: 0 }
.call > * { margin: 0 }
.dial { display: flex; flex-wrap: wrap; gap: 0.6rem; align-items: center }
.dial button { width: 2.8rem; height: 2.8rem; padding: 0; font-size: 1.4rem }
.dial .lift { width: 9.5rem; font-family: var(--font-heading); font-weight: 700; text-transform: uppercase }

.scale { display: grid; flex: 1; gap: 2px }
.scale input { width: 100% }
.bands { display: flex; gap: 2px }
.bands span { flex: 1; height: 0.45rem; border-radius: 2px; background: var(--odds) }

.notes { display: flex; flex-wrap: wrap; gap: 0.4rem 0.7rem; align-items: center; min-height: 2rem }
.targets { display: flex; gap: 0.3rem; margin-left: auto }
#odds { padding: 0.15rem 0.6rem; border-radius: 1rem; background: var(--odds); color: var(--ink) }

.odds-safe { --odds: #5cc489 }
.odds-likely { --odds: #b5d468 }
.odds-even { --odds: #f0b92f }
.odds-long_shot { --odds: #f08a4b }
.odds-hopeless { --odds: #f0675a }

@media (width < 34rem) {
  .dial .lift { width: 100% }
}
