h3 { font-size: 1.1rem }
div.heading { padding-top: 0.9rem; border-top: 1px solid var(--line) }
.legend { --gap: 0.3rem }
svg { display: block; width: 100%; border-radius: 8px }
.keep { fill: #74a86f }
.undecided { fill: #edc75f }
.ship { fill: #d4775a }
line { stroke: var(--soil); stroke-width: 1.5; stroke-dasharray: 4 4 }
.cases { display: grid; grid-template-columns: 1fr 1fr; gap: 1rem; margin: 0; font-size: 0.93rem }
dt { color: var(--foreground); font-weight: 700 }
dd { margin: 0 }
