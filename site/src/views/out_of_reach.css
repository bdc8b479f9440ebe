.reach {
  display: grid;
  flex: none;
  grid-template: minmax(0, 1fr) auto / minmax(0, 1fr);
  place-items: center;
  gap: 0.25rem;
  width: 54%;
  height: var(--stage-height);
}

.reach button { min-height: 2.75rem; touch-action: manipulation }
.marked-cuts { margin-block: 0.25rem; padding: 0.35rem 0.6rem; font-size: 0.875rem; line-height: 1.25 }
