.key-picker { display: flex; align-items: center; gap: 6px 10px }
.caption { color: var(--muted-foreground); font-size: 0.85rem }
.tonics button { min-width: 2.2rem; padding-inline: 0 }
select { display: none; width: 5rem; border-color: var(--border); background-color: var(--muted) }

button[aria-pressed="true"] { background: var(--cream); color: var(--night) }

@media (width < 980px) {
  .key-picker { justify-content: center }
}

/* Higher and Lower have the end of this row. */
@media (width < 640px) {
  .key-picker { justify-content: start; column-gap: 6px; margin-right: 96px }
  select { width: 4.2rem; padding-inline: 8px 24px }
  .modes button { padding-inline: 7px }
}

@media (width < 360px) {
  .caption { display: none }
}

@media (width < 640px), (width < 900px) and (height < 560px) {
  .tonics { display: none }
  select { display: block }
}
