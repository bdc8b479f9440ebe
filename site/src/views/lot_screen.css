.heading { flex-wrap: nowrap }
hgroup { flex: 1 }
.work { display: grid; gap: inherit; grid-template-columns: minmax(0, 1fr) minmax(0, 1.1fr) }
.beside { display: flex; flex-direction: column; gap: inherit }
.beside > :global(.panel) { flex: 1 }
