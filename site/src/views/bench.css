/* steady_buttons.css sets the stage's height, and fits the bench to a phone. */
.stage { display: flex; align-items: center; justify-content: space-between; gap: 0.5rem }

.place { flex: 1; min-width: 0 }
.place h2 { margin-block: 0.3rem 0.6rem; font-size: clamp(2rem, 5vw, 3rem); line-height: 1 }
.place h2.long { font-size: min(1.5rem, 6vw) }
.layer, .spot { font-size: clamp(1.25rem, 3vw, 1.6rem); line-height: 1.25 }
.layer { font-weight: 700 }

.outcome {
  display: grid;
  flex: 1;
  align-self: stretch;
  place-content: safe center;
  justify-items: center;
  gap: 0.8rem;
  padding: 0.8rem;
  border-radius: 12px;
  background: color-mix(in srgb, var(--tone) 9%, transparent);
  text-align: center;
}

.outcome h2 {
  padding: 0.2rem 0.9rem;
  border: 5px double;
  border-radius: 10px;
  color: var(--tone);
  font-size: clamp(1.7rem, 4vw, 2.3rem);
  rotate: -2deg;
}

.outcome .row { justify-content: center }
.reason { max-width: 24rem }

/* A warning takes the room that's spare. */
.outcome:has(:global(.alert)) { gap: 0.3rem; padding: 0.4rem; font-size: 0.875rem; line-height: 1.25 }
.outcome:has(:global(.alert)) .eyebrow { display: none }
.outcome :global(.alert) { margin: 0 }

.findings { display: grid; grid-template-columns: repeat(3, minmax(0, 1fr)); gap: 0.6rem }

.finding {
  --size: min(4.6rem, 80%);
  position: relative;
  flex-direction: column;
  gap: 0.3rem;
  height: auto;
  padding: 1.3rem 0 0.7rem;
  border: 2px solid color-mix(in srgb, var(--edge) 55%, var(--panel));
  border-bottom-width: 5px;
  border-radius: 14px;
  background: color-mix(in srgb, var(--edge) 9%, var(--panel));
  font-size: 1.1rem;
  font-weight: 700;
  touch-action: manipulation;
  user-select: none;
}

.finding:disabled { border-color: transparent; opacity: 0.75 }
.finding:hover:enabled { border-color: var(--edge) }
.finding:active:enabled { translate: 0 2px }
.sound { --edge: #c79a22 }
.bruised { --edge: var(--bruise) }
.rotten { --edge: var(--ship) }
.count { position: absolute; top: 0.35rem; right: 0.55rem; font-size: 0.95rem }

.last { display: flex; align-items: center; justify-content: space-between; gap: 1rem }
.last button { flex: none; min-height: 2.75rem; touch-action: manipulation }
.last p { overflow-wrap: anywhere }

.keys { display: none; gap: 1rem }

@media (hover: hover) {
  .keys { display: flex }
}

@media (prefers-reduced-motion: no-preference) {
  .outcome h2 { animation: stamp 0.22s ease-in }
}

@keyframes stamp {
  from { opacity: 0; scale: 1.3 }
}
