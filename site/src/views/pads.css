.board {
  display: grid;
  flex: 1;
  grid-template: 1.25fr 1fr 1fr / repeat(7, minmax(0, 1fr));
  gap: 9px;
}

.pad {
  --lightness: 0.33;
  --chroma: 0.055;
  position: relative;
  display: flex;
  flex-direction: column;
  align-items: start;
  justify-content: end;
  gap: 0;
  padding: 9px 13px;
  border-radius: 14px;
  color: oklch(0.96 0.03 var(--hue));
  background: linear-gradient(160deg, #ffffff14, #00000024) oklch(var(--lightness) var(--chroma) var(--hue));
  box-shadow: inset 0 1px 0 #ffffff24, 0 3px 0 #00000059;
  transition: background-color 0.35s, box-shadow 0.35s, opacity 0.25s, translate 0.1s;
  touch-action: none;
  user-select: none;
  -webkit-user-select: none;
}

/* The first row has the key's plain chords, which are the ones to try first. */
.pad:nth-child(-n + 7) { --lightness: 0.47; --chroma: 0.105 }

@media (hover: hover) {
  .pad:hover { background-color: oklch(calc(var(--lightness) + 0.06) var(--chroma) var(--hue)) }
}

.pad.lit {
  color: oklch(0.2 0.04 var(--hue));
  background-color: oklch(0.86 0.12 var(--hue));
  box-shadow: inset 0 1px 0 #ffffff80, 0 0 30px oklch(0.8 0.15 var(--hue) / 0.55);
  translate: 0 2px;
  transition-duration: 0.04s;
}

.board .pad[aria-disabled="true"] {
  background: none;
  box-shadow: inset 0 0 0 1px #ffffff2b;
  color: var(--cream);
  opacity: 0.42;
  cursor: not-allowed;
}

.moves { position: absolute; top: 8px; right: 10px; width: 40px; pointer-events: none }
.moves path { fill: none; stroke: var(--voice); stroke-width: 2.4; stroke-linecap: round }
.lit .moves path { stroke: currentColor; opacity: 0.4 }

.letter { position: absolute; right: 11px; bottom: 8px; font-size: 0.68rem; opacity: 0.6 }

@media (hover: none) {
  .letter { display: none }
}

.name { font: 1.05rem/1.1 var(--font-heading); white-space: nowrap }
.name b { font-size: 1.75rem; font-weight: 600 }
.mood { font-size: 0.76rem; line-height: 1.2; opacity: 0.85 }

@media (height < 760px) {
  .pad { padding-block: 6px }
  .name b { font-size: 1.5rem }
  .moves { top: 5px; width: 30px }
}

@media (width < 1020px) {
  .moves { top: 5px; right: 6px; width: 26px }
  .letter { display: none }
}

@media (width < 640px) {
  .board { gap: 4px }
  .pad { align-items: center; justify-content: center; min-width: 0; padding: 2px 0; border-radius: 10px }
  .name { display: grid; font-size: 0.8rem; text-align: center }
  .name b { font-size: 1.4rem }
  .name span { height: 1.1em }
  .mood { font-size: 0.58rem; white-space: nowrap }
  .moves { display: none }
}

@media (height < 560px) and (width >= 640px) {
  .board { gap: 4px }
  .pad { flex-direction: row; align-items: center; justify-content: space-between; min-height: 0; padding: 0 6px; border-radius: 8px }
  .name { font-size: 0.8rem }
  .name b { font-size: 1.15rem }
  .mood { font-size: 0.58rem }
  .moves, .letter { display: none }
}

/* While the rhythm is being tapped, the pads have room for only their names. */
.board.cramped { gap: 4px }
.cramped .pad { align-items: center; justify-content: center; min-width: 0; min-height: 0; padding: 0; border-radius: 8px }
.cramped .name { display: block; font-size: clamp(0.6rem, 1.4vw, 0.9rem) }
.cramped .name b { font-size: 1.5em }
.cramped :is(.mood, .moves, .letter) { display: none }
