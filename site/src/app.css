header {
  display: flex;
  flex-wrap: wrap;
  align-items: center;
  justify-content: space-between;
  padding: 0.55rem max(0.9rem, 50% - 35rem);
  background: var(--soil);
}

header a { color: #f6e9cf; text-decoration: none; outline-color: var(--gold) }
.name { display: flex; align-items: center; gap: 0.5rem; font: 700 clamp(1rem, 4vw, 1.3rem) var(--font-heading) }

main {
  display: flex;
  flex-direction: column;
  gap: clamp(0.8rem, 2vw, 1.25rem);
  max-width: 71.8rem;
  margin-inline: auto;
  padding: clamp(0.8rem, 2vw, 1.5rem) 0.9rem 3rem;
  outline: none;
}

nav { display: flex }
nav a { padding: 0.5rem clamp(0.5rem, 2vw, 0.9rem); border-radius: 8px; font-weight: 600 }
nav a:hover, nav a[aria-current] { background: #ffffff1c }
