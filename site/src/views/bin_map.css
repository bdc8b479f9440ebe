.bins { display: grid; grid-template-columns: repeat(auto-fit, minmax(9rem, 1fr)); gap: 1rem }
.bin { outline: none }
.bin .heading { gap: 0 0.5rem }
h3 { font-size: 1rem }
.tag { margin-top: 0.4rem }

.layers {
  display: grid;
  gap: 3px;
  margin-top: 0.25rem;
  padding: 3px;
  border: 4px solid #b68449;
  border-top: 0;
  border-radius: 0 0 9px 9px;
}

.shelf { display: flex; align-items: center; min-height: 1.9rem; padding: 3px 5px; border-radius: 4px; background: var(--secondary) }
.unsampled { background: none; outline: 1px dashed var(--input); outline-offset: -1px }
.next { background: color-mix(in srgb, var(--gold) 30%, transparent); outline: 2px solid var(--foreground); outline-offset: -1px }
.out-of-reach { background: repeating-linear-gradient(135deg, var(--line) 0 3px, transparent 3px 9px) }
.level { flex: none; width: 2.8rem; color: var(--muted-foreground); font-size: 0.75rem }
.taken { --size: 1.5rem; display: flex; flex-wrap: wrap; gap: 1px }

.mark { display: grid; gap: 0.2rem; margin-top: 0.5rem }
.mark button { min-height: 2.75rem; touch-action: manipulation }
