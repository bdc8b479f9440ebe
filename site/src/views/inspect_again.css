.choices { display: flex; flex-direction: column; gap: 0.8rem }
.bins { display: grid; gap: 0.8rem }
.choice { padding-top: 0.6rem; border-top: 1px solid var(--line) }
h3 { font-size: 1.05rem }

.fates { display: grid; grid-template-columns: repeat(3, minmax(0, 1fr)); gap: 0.4rem; margin-top: 0.4rem }
.fates label:has(:checked) { border-color: var(--primary); background: var(--secondary) }

.fates label {
  display: flex;
  flex-direction: column;
  align-items: center;
  gap: 0.2rem;
  padding: 0.4rem 0.2rem;
  border: 1px solid var(--line);
  border-radius: var(--radius);
  font-size: 0.875rem;
  line-height: 1.2;
  text-align: center;
}

.fates input { align-self: center }

footer { display: flex; flex-wrap: wrap; align-items: center; justify-content: end; gap: 0.6rem; margin: 0 }
footer p { flex: 1 1 100% }
footer button { min-height: 2.75rem; padding-inline: 1.3rem }
.caution { font-weight: 600 }

/* Only the bins scroll, so the name, any refusal and the buttons stay in view. */
@media screen {
  .choices { max-height: calc(100dvh - 6rem) }
  .bins { min-height: 7rem; overflow-y: auto }
}
