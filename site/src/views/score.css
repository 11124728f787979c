#scroller {
  position: relative;
  flex: 1;
  margin-left: 22px;
  overflow: auto hidden;
  scroll-behavior: smooth;
  scrollbar-width: thin;
  scrollbar-color: #ffffff38 transparent;
}

.score {
  position: relative;
  width: calc((var(--count) + 1.5) * var(--column));
  min-width: 100%;
  height: var(--field);
}

#sheet { position: relative; width: calc(var(--count) * var(--column)); height: 100% }
ol { display: flex; margin: 0; padding: 0; list-style: none }

.draw-on {
  position: absolute;
  left: calc(100% + var(--column) / 2);
  display: grid;
  place-content: center;
  width: 36px;
  height: 36px;
  min-height: 0;
  padding: 0;
  translate: -50% -50%;
  border: 1.5px dashed var(--voice);
  border-radius: 50%;
  background: var(--panel);
  color: var(--voice);
  cursor: grab;
  touch-action: none;
  transition: top var(--glide) ease-in-out, opacity 0.2s;
}

.dragging .draw-on, .sketching .draw-on { opacity: 0 }

@media (prefers-reduced-motion: reduce) {
  #scroller { scroll-behavior: auto }
}
