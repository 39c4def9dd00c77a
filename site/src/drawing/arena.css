svg { display: block; width: 100%; border-radius: 12px }
text { font-family: var(--font-heading); font-weight: 700; text-anchor: middle }
.banner { fill: var(--chalk); font-size: 25px; letter-spacing: 2px; text-transform: uppercase }
.loaded { fill: var(--yellow); font-size: 38px }
.loaded tspan { font-size: 18px }
.step { fill: var(--chalk) }
.place { fill: var(--ink); font-size: 26px }

.light { fill: #2c2723 }
.white { fill: white; filter: drop-shadow(0 0 7px white) }
.red { fill: #ff4436; filter: drop-shadow(0 0 7px #ff4436) }

.crowd { fill: #0b0908 }

@media (prefers-reduced-motion: no-preference) {
  .cheering path { animation: bounce 0.26s 8 alternate ease-out }
  .cheering path:nth-child(3n) { animation-delay: 0.1s }
  .cheering path:nth-child(3n + 1) { animation-delay: 0.19s }
}

@keyframes bounce { to { translate: 0 -9px } }
