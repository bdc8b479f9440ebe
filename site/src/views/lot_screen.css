.heading { flex-wrap: nowrap }
hgroup { flex: 1 }
.work { display: grid; gap: inherit; grid-template-columns: minmax(0, 1fr) }
.beside { display: flex; flex-direction: column; gap: inherit }
.beside > :global(.panel) { flex: 1 }

@media (width >= 54rem) and (height >= 35rem) {
  .work { grid-template-columns: minmax(0, 1fr) minmax(0, 1.1fr) }
}

/* On a phone, even the longest name leaves room for the bench. */
@media screen and (width < 54rem), screen and (height < 35rem) {
  h1 {
    display: -webkit-box;
    -webkit-box-orient: vertical;
    -webkit-line-clamp: 2;
    overflow: hidden;
    font-size: clamp(1.15rem, 5svh - 0.75rem, 1.6rem);
    line-height: 1.2;
  }

  .note { font-size: clamp(0.75rem, 2svh, 0.875rem); line-height: 1.3 }
}
