.key-picker { display: flex; align-items: center; gap: 6px 10px }
.caption { color: var(--muted-foreground); font-size: 0.85rem }
.tonics button { min-width: 2.2rem; padding-inline: 0 }

button[aria-pressed="true"] { background: var(--cream); color: var(--night) }
