form { display: grid; grid-template-columns: minmax(0, 1fr); align-items: start; gap: inherit; max-width: none }
footer { display: flex; flex-wrap: wrap; grid-column: 1 / -1; justify-content: end; align-items: center; margin: 0 }
footer .alert { flex: 1 1 20rem }
footer button, footer a { min-height: 2.75rem; padding-inline: 1.3rem }
input { width: 100%; min-width: 0 }

.bins { display: grid; gap: 0.4rem; outline: none }
.bin { display: grid; grid-template-columns: minmax(0, 1fr) 6rem 2.5rem; align-items: center; gap: 0.4rem }
.captions { font-weight: 500 }

fieldset { display: grid; grid-auto-columns: minmax(0, 1fr); grid-auto-flow: column; align-items: end; gap: 0.8rem }

@media (min-width: 54rem) {
  form { grid-template-columns: minmax(0, 1fr) minmax(0, 1.3fr) }
}
