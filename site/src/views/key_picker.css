.key-picker { display: flex; align-items: center; gap: 6px 10px }
.caption { color: var(--muted-foreground); font-size: 0.85rem }
.tonics button { min-width: 2.2rem; padding-inline: 0 }
select { display: none; width: 5rem; border-color: var(--border); background-color: var(--muted) }

button[aria-pressed="true"] { background: var(--cream); color: var(--night) }

@media (width < 980px) {
  .key-picker { justify-content: center }
}

@media (width < 640px), (width < 900px) and (height < 560px) {
  .tonics { display: none }
  select { display: block }
}
