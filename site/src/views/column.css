.column {
  display: grid;
  flex: none;
  grid-template: var(--field) var(--footer) / calc(var(--head) * var(--column)) 1fr;
  width: calc((var(--length) + var(--rest)) * var(--column));
  height: calc(var(--field) + var(--footer));
  margin: 0;
  padding-right: calc(var(--rest) * var(--column));
  background-clip: content-box;
  transition: background-color 0.5s;
}

/* The browser can skip the older columns while they're out of view. That would clip a bead that's
   sliding in, so the newest are left alone. */
.column:nth-last-child(n + 9) { content-visibility: auto; overflow-clip-margin: 24px }

.sounding { background-color: #ffffff0b; transition-duration: 0.08s }

/* This reaches over the rest too, so a drag can begin there. */
.beads { position: relative; grid-column: 1 / -1; margin-right: calc(var(--rest) * var(--column) * -1); cursor: pointer }
.grip { border-radius: 12px; outline-offset: -4px; cursor: grab; touch-action: none }
.grip:active { cursor: grabbing }
.grip:hover ~ .voice-soprano { scale: 1.25 }

.bead {
  position: absolute;
  left: calc(var(--head) * var(--column) / 2);
  display: grid;
  place-content: center;
  width: var(--bead);
  height: var(--bead);
  translate: -50% -50%;
  border: 2px solid var(--voice);
  border-radius: 50%;
  background: var(--night);
  color: var(--voice);
  font-size: calc(var(--bead) * 0.47);
  font-weight: 700;
  letter-spacing: -0.04em;
  white-space: nowrap;
  pointer-events: none;
  transition: scale 0.15s, background-color 0.2s, color 0.2s, box-shadow 0.3s;
  animation: slide-in var(--glide) linear, settle var(--glide) ease-in-out;
}

.bead.drawn { background: var(--cream); color: var(--night) }
.bead.pinned { border-radius: 5px; background: var(--voice); color: var(--night) }
.sounding .bead { background: var(--voice); color: var(--night); box-shadow: 0 0 22px 3px var(--voice) }

@keyframes slide-in { from { left: calc(var(--column) / -2) } }
@keyframes settle { from { top: var(--from) } }

.chord { place-self: start center; min-width: 44px; padding-inline: 2px; color: var(--cream); font: 600 1.05rem var(--font-heading) }

@media (width < 1100px) {
  .chord { font-size: 0.85rem }
}

/* The choices run down in columns, so that they all fit on a phone that's on its side. */
:global(.beats [role="menu"]) { display: grid; grid: repeat(6, auto) / auto-flow; min-width: 0 }
:global(.beats [role="menuitemradio"]) { min-width: 60px; min-height: 40px }
:global(.beats [aria-checked="true"]) { background: var(--cream); color: var(--night) }
