.pair { display: grid; grid-template-columns: repeat(auto-fit, minmax(min(22rem, 100%), 1fr)); gap: inherit }
.totals { display: flex; flex-wrap: wrap; gap: inherit; margin: 0 }
.totals .panel { flex: 1 1 6rem; gap: 0; background: color-mix(in srgb, var(--tone) 9%, var(--panel)) }
.totals dt { color: var(--tone); font-weight: 700 }
.totals dd { margin: 0; font: 700 clamp(1.5rem, 5vw, 2.6rem) var(--font-heading) }

section { overflow-wrap: anywhere }
article { padding-top: 0.8rem; border-top: 1px solid var(--line) }
article p { margin-top: 0.25rem }
article p:not(:last-child) { margin-bottom: 0.5rem }
h3 { font-size: 1.1rem }
h3 a { color: inherit }
.cluster { --size: 3rem; display: grid; grid-template-columns: auto minmax(0, 1fr); align-items: start; gap: 0.8rem }
.caution { margin-top: auto }
