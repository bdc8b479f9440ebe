.choice { padding-top: 0.6rem; border-top: 1px solid var(--line) }
h3 { font-size: 1.05rem }
.fates { display: flex; flex-wrap: wrap; gap: 0 0.9rem }
.fates label { min-height: 2.75rem; align-items: center }

footer { display: flex; flex-wrap: wrap; align-items: center; justify-content: end; gap: 0.6rem; margin: 0 }
footer p { flex: 1 1 100% }
footer button { min-height: 2.75rem; padding-inline: 1.3rem }
.caution { font-weight: 600 }
