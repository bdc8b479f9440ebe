header {
  display: flex;
  flex-wrap: wrap;
  align-items: center;
  justify-content: space-between;
  padding: 0.55rem max(0.9rem, 50% - 35rem);
  background: var(--soil);
}

header a { color: #f6e9cf; text-decoration: none; outline-color: var(--gold) }
.name { display: flex; align-items: center; gap: 0.5rem; font: 700 clamp(1rem, 4vw, 1.3rem) var(--font-heading) }

main {
  display: flex;
  flex-direction: column;
  gap: clamp(0.8rem, 2vw, 1.25rem);
  max-width: 71.8rem;
  margin-inline: auto;
  padding: clamp(0.8rem, 2vw, 1.5rem) 0.9rem 3rem;
  outline: none;
}

nav { display: flex }
nav a { padding: 0.5rem clamp(0.5rem, 2vw, 0.9rem); border-radius: 8px; font-weight: 600 }
nav a:hover, nav a[aria-current] { background: #ffffff1c }

/* The foot of the page can be scrolled clear of the warning of unsaved changes. */
.cutting main { padding-bottom: 6rem }

@media screen and (width < 54rem), screen and (height < 35rem) {
  .cutting header { padding-block: clamp(0.1rem, 5svh - 1.75rem, 0.55rem) }

  /* The buttons leave the window before the page's end, so a page that shrinks can't drag them. */
  .cutting main { gap: 0.5rem; min-height: calc(100lvh + min(100lvh, 36rem)); padding-top: 0.5rem }

  /* There's room below them for one notice, and not for a pile. */
  .cutting :global(.toast:not(:last-child)) { display: none }
}
