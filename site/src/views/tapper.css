.tapper { display: grid; flex: 0 0 38%; grid-template: 100% / 3fr 1fr 1fr; gap: 6px }

button {
  height: auto;
  min-height: 0;
  padding: 0 4px;
  border-radius: 14px;
  font-size: 1.05rem;
  touch-action: none;
  user-select: none;
  -webkit-user-select: none;
}

button:not(.tap) { border-color: var(--border); background: var(--accent); color: var(--cream) }
button:active { filter: brightness(1.25) }

.tap { flex-direction: column; gap: 2px }
.tap b { font: 600 1.9rem/1 var(--font-heading) }
.tap span { font-size: 0.78rem; line-height: 1.1; white-space: normal }
.tap :global(svg) { width: 1.9rem; height: 1.9rem }

button[aria-disabled="true"] { border-color: var(--border); background: var(--panel); color: var(--muted-foreground); filter: none; opacity: 1 }

@media (height < 560px) and (width >= 640px) {
  .tapper { grid-template: 1fr 1fr / 2fr 1fr; gap: 4px }
  .tap { grid-row: span 2 }
}
