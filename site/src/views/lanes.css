.lanes {
  --lane: clamp(30px, 4.3vw, 56px);
  position: relative;
  display: flex;
  margin-left: auto;
  padding-inline: calc(var(--lane) / 10);
  border-left: 1px solid var(--line);
  background: #0000002e;
}

.lane { display: grid; grid-template: 1fr var(--footer) / var(--lane) }
.track { position: relative; touch-action: none }
.track:has(.knob) { cursor: ns-resize }

.range {
  position: absolute;
  inset-inline: calc(50% - 3px);
  border-radius: 3px;
  background: var(--voice);
  opacity: 0.25;
}

.knob {
  position: absolute;
  left: 50%;
  display: grid;
  place-content: center;
  width: min(32px, var(--lane) - 3px);
  aspect-ratio: 1;
  translate: -50% -50%;
  border: 2px solid var(--voice);
  border-radius: 50%;
  background: var(--night);
  color: var(--voice);
  font-size: 0.8rem;
  font-weight: 700;
  transition: top calc(var(--glide) / 2) ease-out, border-radius 0.2s, background-color 0.2s;
}

.pinned .knob { border-radius: 6px; background: var(--voice); color: var(--night) }

button {
  display: flex;
  flex-direction: column;
  align-items: center;
  justify-content: center;
  gap: 1px;
  min-height: 0;
  margin: 0 1px 5px;
  padding: 0;
  border-radius: 9px;
  background: #ffffff0f;
  color: var(--voice);
  font-size: 0.68rem;
  line-height: 1;
}

button :global(svg) { width: 15px; height: 15px; rotate: 35deg; transition: rotate 0.2s }
button:enabled:hover { background: #ffffff24 }
button:disabled { opacity: 0.55 }
.lane.pinned button { background: var(--voice); color: var(--night) }
.pinned button :global(svg) { rotate: 0deg }

@media (width < 1100px) {
  button span { display: none }
}

/* On a phone, the welcome needs the whole stage. */
@media (width < 640px) {
  .lanes:not(:has(.knob)) { display: none }
}
