.dates { display: flex; flex-wrap: wrap; align-items: center; gap: 0.1rem 1rem; font-size: 0.875rem }
