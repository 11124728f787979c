.welcome {
  position: relative;
  display: flex;
  flex: 1;
  flex-direction: column;
  justify-content: space-between;
  margin-left: 22px;
  container-type: inline-size;
}

.backdrop {
  --column: 12.5cqw;
  --glide: 0s;
  position: absolute;
  inset: 0 0 var(--footer);
  opacity: 0.8;
}

@media (prefers-reduced-motion: no-preference) {
  .backdrop { animation: unroll 1.6s ease-out }
}

@keyframes unroll { from { clip-path: inset(0 100% 0 0) } to { clip-path: inset(0) } }

.words { position: relative; padding: 7cqh 4cqw 0 0; text-align: right }
h2 { margin: 0; font: 500 clamp(1.6rem, min(5cqw, 12cqh), 3.4rem) / 1.15 var(--font-heading) }
p { margin: 4px 0 0; color: var(--muted-foreground); font-size: clamp(0.85rem, 1.7cqw, 1.1rem) }

.examples {
  position: relative;
  display: flex;
  flex-wrap: wrap;
  align-items: center;
  justify-content: center;
  gap: 5px 8px;
  padding: 0 8px 8px 0;
  color: var(--muted-foreground);
  font-size: 0.85rem;
}

button { min-height: 30px; border-color: var(--border); border-radius: 99px; background: var(--accent); color: var(--cream) }
button:hover { background: #4a3c5e }

@container (width < 520px) {
  .words { padding-top: 4cqh }
  p { font-size: 0.75rem }
  .examples { gap: 4px }
  .examples span { display: none }
  button { gap: 4px; padding-inline: 8px; font-size: 0.8rem }
}

@media (height < 560px) {
  .words { padding-top: 2px }
  p { margin: 0; font-size: 0.75rem }
}

@media (height < 380px) {
  .words p { display: none }
}
