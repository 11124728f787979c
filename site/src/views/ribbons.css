/* The drawing gets its new length at once, and this window onto it catches up, so it seems to flow. */
.reveal {
  position: absolute;
  inset: 0 auto 0 0;
  width: calc(var(--count) * var(--column));
  overflow: hidden;
  mask: linear-gradient(90deg, transparent, #000 calc(var(--column) / 2) calc(100% - var(--column) / 2), transparent);
  transition: width var(--glide) linear;
  pointer-events: none;
}

svg { width: calc(var(--count) * var(--column)); max-width: none; height: 100% }

.silk { fill: var(--voice); opacity: 0.17 }
.band { fill: var(--voice); opacity: 0.85 }

.thread {
  fill: none;
  stroke: #fff;
  stroke-width: 1.5;
  stroke-linecap: round;
  stroke-dasharray: 46 74;
  vector-effect: non-scaling-stroke;
  opacity: 0;
}

/* Light runs along the ribbons while the voices sing. */
@media (prefers-reduced-motion: no-preference) {
  :global(.singing) .thread { opacity: 0.7; animation: flow 1.3s linear 200 }
}

@keyframes flow { to { stroke-dashoffset: -120 } }

.tail {
  position: absolute;
  right: 0;
  left: calc((var(--count) - 0.5) * var(--column));
  height: 2px;
  translate: 0 -50%;
  background: var(--voice);
  opacity: 0.3;
  transition: top var(--glide) ease-in-out, left var(--glide) linear, opacity 0.3s, height 0.3s;
  pointer-events: none;
}

.tail.after-rest { left: calc(var(--count) * var(--column)) }
.tail.pinned { height: 5px; opacity: 0.9 }

.sketch {
  position: absolute;
  left: calc((var(--count) - 0.5) * var(--column));
  width: calc(1.5 * var(--column));
  pointer-events: none;
}

.sketch path {
  fill: none;
  stroke: var(--voice);
  stroke-width: 4;
  stroke-linecap: round;
  stroke-dasharray: 0 8;
  vector-effect: non-scaling-stroke;
}
