.dates { display: flex; flex-wrap: wrap; align-items: center; gap: 0.1rem 1rem; font-size: 0.875rem }
.due { padding: 0 0.6rem; border: 2px solid; border-radius: 1rem; color: var(--ship) }
