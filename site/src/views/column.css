.column {
  display: grid;
  flex: none;
  grid-template: 1fr var(--footer) / 100%;
  width: var(--column);
  margin: 0;
}

.beads { position: relative }

.bead {
  position: absolute;
  left: 50%;
  display: grid;
  place-content: center;
  width: var(--bead);
  height: var(--bead);
  translate: -50% -50%;
  border: 2px solid var(--voice);
  border-radius: 50%;
  background: var(--night);
  color: var(--voice);
  font-size: calc(var(--bead) * 0.47);
  font-weight: 700;
  letter-spacing: -0.04em;
  white-space: nowrap;
  animation: slide-in var(--glide) linear, settle var(--glide) ease-in-out;
}

@keyframes slide-in { from { left: -50% } }
@keyframes settle { from { top: var(--from) } }

.chord { place-self: center; font: 600 1.05rem var(--font-heading) }
