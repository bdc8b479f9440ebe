.heading { flex-wrap: nowrap }
hgroup { flex: 1 }
.work { display: grid; gap: inherit; grid-template-columns: minmax(0, 1fr) }

@media (min-width: 54rem) {
  .work { grid-template-columns: minmax(0, 1fr) minmax(0, 1.1fr) }
}
