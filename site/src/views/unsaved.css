.unsaved { position: sticky; top: 0; z-index: 1; flex-wrap: nowrap; font-size: 0.875rem }
button { flex: none }

/* The bench leaves this much room below its buttons, and scrolling only takes them farther away. */
.at-foot {
  position: fixed;
  inset: auto 0 0;
  gap: 0.5rem;
  padding: 0.4rem 0.6rem;
  border-radius: 0;
  background: color-mix(in srgb, var(--ship) 12%, var(--panel));
  font-size: 0.8125rem;
  line-height: 1.25;
}

/* Where the screen has two columns, it keeps clear of the one with the place. */
@media (width >= 54rem), (width >= 34rem) and (height < 35rem) {
  .at-foot { inset: auto 0.5rem 0.5rem 50%; border-radius: var(--radius) }
}
