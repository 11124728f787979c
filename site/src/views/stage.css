.stage {
  --column: clamp(54px, 8vw, 124px);
  --bead: clamp(19px, 3dvh, 26px);
  --footer: 42px;
  --glide: 0.32s;
  position: relative;
  display: flex;
  overflow: hidden;
  border: 1px solid var(--line);
  border-radius: 18px;
  background:
    radial-gradient(70% 60% at 60% 0, #ffb45a1c, transparent),
    radial-gradient(70% 60% at 20% 100%, #5a8cff17, transparent),
    var(--panel);
  user-select: none;
  -webkit-user-select: none;
}

.guides, .field { position: absolute; inset: 0 0 var(--footer) }
.guides div { position: absolute; inset-inline: 22px 0; border-top: 1px solid #ffffff08 }
.guides .home { border-color: #ffffff21 }

.guides span {
  position: absolute;
  left: -22px;
  width: 22px;
  translate: 0 -55%;
  color: var(--muted-foreground);
  font-size: 0.65rem;
  text-align: center;
}

.scroller {
  position: relative;
  flex: 1;
  margin-left: 22px;
  overflow: auto hidden;
  scroll-behavior: smooth;
  /* A scroll bar would take some of the height, and put the ribbons out of line with the guides. */
  scrollbar-width: none;
}

.score { position: relative; display: flex; width: max-content; min-width: 100%; height: 100% }
ol { display: flex; margin: 0; padding: 0; list-style: none }
#ahead { width: calc(1.5 * var(--column)) }

@media (prefers-reduced-motion: reduce) {
  .stage { --glide: 0s }
  .scroller { scroll-behavior: auto }
}
