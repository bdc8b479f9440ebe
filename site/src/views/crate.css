.crate { width: 100%; height: 100% }
.tray { opacity: 0.3; transition: opacity 0.2s }
.tray.chosen { opacity: 1 }
.inside { fill: #4c321c }
.side { fill: #86592d }
.front { fill: #b68449 }
.joints { fill: none; stroke: #86592d; stroke-width: 1.5 }
.skin { fill: #b48c5c; stroke: #63421f; stroke-width: 1.5 }
.eyes { stroke: #63421f; stroke-width: 2; stroke-linecap: round }
.target .skin { fill: var(--gold) }
.halo { fill: #fffaf0; stroke: var(--soil); stroke-width: 3 }
text { fill: var(--muted-foreground); font-size: 15px; text-anchor: middle }
