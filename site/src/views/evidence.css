section { justify-content: space-between }
.chart { width: 100%; overflow: visible; font-size: var(--chart-text, 14px) }
.zone rect { fill: var(--tone); opacity: 0.12 }
.zone line { stroke: var(--tone); stroke-width: 2 }
.zone text { fill: var(--tone); font-weight: 700 }
.rule { stroke: var(--foreground); opacity: 0.07 }
.tick { fill: var(--muted-foreground); text-anchor: middle }
line.limit { stroke: var(--undecided); stroke-width: 2; stroke-dasharray: 6 4 }
text.limit { fill: var(--undecided); text-anchor: end }

.trail { fill: none; stroke: var(--primary-text); stroke-width: 2; stroke-linejoin: round }
.ahead { stroke: var(--muted-foreground); stroke-width: 2; stroke-dasharray: 0 7; stroke-linecap: round }
.sound { fill: #dba628 }
.bruised { fill: var(--bruise) }
.rotten { fill: var(--ship) }
.now { fill: none; stroke: var(--foreground); stroke-width: 2 }

.outlook { display: grid; grid-template-columns: 1fr 1fr; gap: 1rem; margin: 0 }
.outlook dd { margin: 0; color: var(--tone); font: 700 clamp(1.05rem, 2.5vw, 1.3rem) var(--font-heading) }

@media (max-width: 30rem) {
  .chart { --chart-text: 19px }
}
