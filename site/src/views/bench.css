/* The place and the verdict take the same room, so the buttons stay under the thumb. */
.stage {
  --stage-height: 19rem;
  display: flex;
  align-items: center;
  justify-content: space-between;
  gap: 0.5rem;
  height: var(--stage-height);
}

.place, .stage :global(.held-up), .outcome { max-height: 100%; overflow: hidden auto }

/* Or the browser would scroll to follow these as they shift. */
.stage, .finding { overflow-anchor: none }

.place { flex: 1; min-width: 0 }
.place h2 { margin-block: 0.3rem 0.6rem; font-size: clamp(2rem, 5vw, 3rem); line-height: 1 }
.place h2.long { font-size: min(1.5rem, 6vw) }
.layer, .spot { font-size: clamp(1.25rem, 3vw, 1.6rem); line-height: 1.25 }
.layer { font-weight: 700 }

.outcome {
  display: grid;
  flex: 1;
  align-self: stretch;
  place-content: safe center;
  justify-items: center;
  gap: 0.8rem;
  padding: 0.8rem;
  border-radius: 12px;
  background: color-mix(in srgb, var(--tone) 9%, transparent);
  text-align: center;
}

.outcome h2 {
  padding: 0.2rem 0.9rem;
  border: 5px double;
  border-radius: 10px;
  color: var(--tone);
  font-size: clamp(1.7rem, 4vw, 2.3rem);
  rotate: -2deg;
}

.outcome .row { justify-content: center }
.reason { max-width: 24rem }

/* A warning takes the room that's spare. */
.outcome:has(:global(.alert)) { gap: 0.3rem; padding: 0.4rem; font-size: 0.875rem; line-height: 1.25 }
.outcome:has(:global(.alert)) .eyebrow { display: none }
.outcome :global(.alert) { margin: 0 }

.findings { display: grid; grid-template-columns: repeat(3, minmax(0, 1fr)); gap: 0.6rem }

.finding {
  --size: min(4.6rem, 80%);
  position: relative;
  flex-direction: column;
  gap: 0.3rem;
  height: auto;
  padding: 1.3rem 0 0.7rem;
  border: 2px solid color-mix(in srgb, var(--edge) 55%, var(--panel));
  border-bottom-width: 5px;
  border-radius: 14px;
  background: color-mix(in srgb, var(--edge) 9%, var(--panel));
  font-size: 1.1rem;
  font-weight: 700;
  touch-action: manipulation;
  user-select: none;
}

.finding:disabled { border-color: transparent; opacity: 0.75 }
.finding:hover:enabled { border-color: var(--edge) }
.finding:active:enabled { translate: 0 2px }
.sound { --edge: #c79a22 }
.bruised { --edge: var(--bruise) }
.rotten { --edge: var(--ship) }
.count { position: absolute; top: 0.35rem; right: 0.55rem; font-size: 0.95rem }

.last { display: flex; align-items: center; justify-content: space-between; gap: 1rem }
.last button { flex: none; min-height: 2.75rem; touch-action: manipulation }
.last p { overflow-wrap: anywhere }

.keys { display: none; gap: 1rem }

/* On a phone, the bench shrinks to leave the foot of the window free for warnings and notices. */
@media (width < 54rem), (height < 35rem) {
  .bench { gap: 0.5rem; padding: 0.6rem }
  .stage { --stage-height: clamp(14rem, 100svh - 25rem, 16rem) }
  .place h2.long { font-size: min(1.5rem, 5.5vw, 4.5svh) }
  .stage :global(.held-up) { font-size: 0.875rem; line-height: 1.3 }
  .outcome { gap: 0.6rem; padding: 0.4rem; font-size: 0.875rem }
  .outcome h2 { padding-block: 0; font-size: clamp(1.25rem, 3.4svh, 1.7rem) }
  .outcome .row { flex-wrap: nowrap; gap: 0.4rem }
  .outcome .row > * { flex: 0 1 auto; height: auto; min-height: 2.75rem; padding: 0 0.6rem; line-height: 1.1; white-space: normal }

  .finding {
    --size: clamp(2.4rem, 40svh - 13rem, min(4.6rem, 80%));
    gap: 0;
    height: clamp(4.75rem, 50svh - 15rem, 8rem);
    padding: 0.3rem 0 0;
  }

  .count { top: 0.1rem; right: 0.3rem; font-size: clamp(0.75rem, 2svh, 0.95rem) }
  .last { align-items: start }
}

/* Held sideways, it has the buttons beside the place. */
@media (width >= 34rem) and (height < 35rem) {
  .bench { display: grid; grid-template: auto auto 1fr / repeat(2, minmax(0, 1fr)); align-items: start; column-gap: 1rem }
  .stage { grid-row: span 3 }
}

@media (hover: hover) and (width >= 54rem) and (height >= 35rem) {
  .keys { display: flex }
}

@media (prefers-reduced-motion: no-preference) {
  .outcome h2 { animation: stamp 0.22s ease-in }
}

@keyframes stamp {
  from { opacity: 0; scale: 1.3 }
}
