.toolbar { display: flex; align-items: center; gap: 2px }
.play { min-width: 5.4rem }

.speed {
  display: flex;
  align-items: center;
  gap: 8px;
  margin-inline: 12px;
  color: var(--muted-foreground);
  font-size: 0.85rem;
}

.speed input { width: 100px; min-width: 0 }
