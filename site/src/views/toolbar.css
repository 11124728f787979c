.toolbar { display: flex; align-items: center; gap: 2px }
.play { min-width: 5.4rem }

.speed {
  display: flex;
  align-items: center;
  gap: 8px;
  margin-inline: 12px;
  color: var(--muted-foreground);
  font-size: 0.85rem;
}

.speed input { width: 100px; min-width: 0 }
.speed span { white-space: nowrap }

/* There's room for three digits, so that the slider doesn't shift under a finger. */
.speed b { display: inline-block; width: 3ch; color: var(--cream); font-weight: 500 }

@media (width < 640px) {
  .toolbar { flex: 1 0 100%; gap: 0 }
  .toolbar :global(button.ghost) { min-width: 0; width: auto; padding-inline: 7px }
  .play { min-width: 4.4rem; padding-inline: 6px }
  .speed { flex: 1; flex-direction: column; gap: 0; min-width: 0; margin-inline: 6px; font-size: 0.68rem }
  .speed input { width: 100%; height: 20px; min-height: 0 }
}

@media (width < 360px) {
  .toolbar :global(button.ghost) { padding-inline: 3px }
}

@media (640px <= width < 860px) {
  .toolbar { gap: 0 }
  .toolbar :global(button.ghost) { min-width: 0; width: auto; padding-inline: 9px }
  .speed { flex-direction: column; gap: 0; margin-inline: 8px; font-size: 0.68rem }
  .speed input { width: 70px; height: 20px; min-height: 0 }
}
