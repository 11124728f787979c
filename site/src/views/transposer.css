.transposer {
  display: grid;
  grid-auto-rows: minmax(0, 76px);
  align-content: center;
  gap: 6px;
  width: 56px;
  /* They shrink to fit a short stage, and never make it taller. */
  contain: size;
}

button {
  flex-direction: column;
  gap: 2px;
  min-width: 0;
  height: auto;
  min-height: 0;
  padding: 0;
  border-color: var(--border);
  background: var(--muted);
  color: var(--cream);
  font-size: 0.78rem;
  line-height: 1;
  touch-action: manipulation;
}

button :global(svg) { color: #ffcb6b }

@media (hover: hover) {
  button:enabled:hover { background: var(--accent) }
}

/* A phone's stage has no width to spare, so they go at the end of the key's row. */
@media (width < 640px) {
  .transposer {
    z-index: 1;
    grid-area: 3 / 1;
    grid-template: 100% / 1fr 1fr;
    place-self: end;
    gap: 4px;
    width: 92px;
    height: 32px;
  }

  button { gap: 0; font-size: 0.72rem }
}

@media (width < 640px) and (pointer: coarse) {
  .transposer { height: 44px }
}
