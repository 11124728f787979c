.stage {
  --column: clamp(68px, 8vw, 124px);
  --bead: clamp(19px, 3dvh, 26px);
  --footer: 42px;
  --field: calc(100cqh - var(--footer));
  --glide: 0.32s;
  container-type: size;
  position: relative;
  display: flex;
  overflow: hidden;
  border: 1px solid var(--line);
  border-radius: 18px;
  background:
    radial-gradient(70% 60% at 60% 0, #ffb45a1c, transparent),
    radial-gradient(70% 60% at 20% 100%, #5a8cff17, transparent),
    var(--panel);
  user-select: none;
  -webkit-user-select: none;
}

.guides { position: absolute; inset: 0 0 var(--footer) }
.guides div { position: absolute; inset-inline: 22px 0; border-top: 1px solid #ffffff08 }
.guides .home { border-color: #ffffff21 }

.guides span {
  position: absolute;
  left: -22px;
  width: 22px;
  translate: 0 -55%;
  color: var(--muted-foreground);
  font-size: 0.65rem;
  text-align: center;
}

@media (prefers-reduced-motion: reduce) {
  .stage { --glide: 0s }
}

@media (height < 560px) {
  .stage { --bead: 15px; --footer: 36px }
}
