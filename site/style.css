@import "stet/look";

/* Each view has its own sheet beside it, in src/views. This one has the colors and the frame. */
@palette { color: #f6b85a; gray: warm }

:root {
  --night: #17111f;
  --panel: #211a2c;
  --line: #ffffff17;
  --cream: #fbefdc;
  --radius: 10px;
  --font-heading: "Iowan Old Style", "Palatino Linotype", Palatino, Georgia, "Liberation Serif", serif;
}

html, body { background: var(--night) }

/* The page is always dark, since the ribbons glow. */
.dark {
  --background: var(--night);
  --foreground: var(--cream);
  --card: var(--panel);
  --popover: #2a2137;
  --muted: #2a2137;
  --muted-foreground: #b5a8c2;
  --secondary: #2a2137;
  --accent: #382d48;
  --border: #3a3048;
}

.voice-soprano { --voice: #ffcb6b }
.voice-alto { --voice: #ff8a7a }
.voice-tenor { --voice: #d99bff }
.voice-bass { --voice: #6fc7e8 }

main {
  display: grid;
  grid-template: auto minmax(250px, 1fr) auto clamp(190px, 31dvh, 360px) / minmax(0, 1fr) auto;
  gap: 12px;
  max-width: 1700px;
  min-height: 100dvh;
  margin-inline: auto;
  padding: 12px 20px 20px;
}

/* The second column is for Higher and Lower, beside the stage. */
main > header, .between, .below { grid-column: 1 / -1 }

main > header { display: flex; flex-wrap: wrap; align-items: center; justify-content: space-between; gap: 6px 16px }

.bring-back { margin-left: auto }

.between { display: flex; align-items: center; justify-content: space-between; gap: 4px 20px }

/* The buttons for tapping take their room from the pads, so the stage stays as it is. */
.below { display: flex; flex-direction: column; gap: 8px }

/* Its height is fixed, so that a longer hint never moves the ribbons or the pads under a finger. */
.hint {
  display: grid;
  place-content: center;
  height: 2.4em;
  margin: 0;
  color: var(--muted-foreground);
  font-size: 0.9rem;
  line-height: 1.2;
  text-align: right;
}

/* A third line of this reaches into the gaps around the hint, and no further. */
.message {
  align-content: center;
  min-height: 2em;
  padding-inline: 10px;
  border-radius: 6px;
  background: var(--cream);
  color: var(--night);
  font-size: 0.8rem;
  text-align: center;
}

.message[data-kind="warning"] { background: #ffb199 }

h1 { margin: 0; font-size: 1.55rem; font-weight: 500; white-space: nowrap }
h1 em { color: #ffcb6b }

@media (width < 1200px) {
  .bring-back, .tap-rhythm {
    flex: none;
    width: 7.4em;
    height: auto;
    min-height: 34px;
    margin-block: -5px;
    padding: 0;
    font-size: 0.72rem;
    line-height: 1.15;
    white-space: normal;
  }

  .tap-rhythm { width: 4.6em }
}

@media (width < 640px), (width < 980px) and (height >= 560px) {
  .between { flex-direction: column-reverse; align-items: stretch }
  .hint { text-align: center }
  h1 { font-size: 1.2rem }
}

@media (width < 640px) {
  main { grid-template-columns: minmax(0, 1fr); gap: 6px; padding: 8px 8px 12px }
  .between { grid-row: 3 }
  main > header { column-gap: 6px }
  .hint { font-size: 0.8rem }
  .message { padding-inline: 4px; font-size: 0.74rem; line-height: 1.1 }
}

@media (width < 360px) {
  h1 { font-size: 1rem }
}

/* This is for a phone on its side. */
@media (height < 560px) and (width >= 640px) {
  main { grid-template-rows: auto minmax(140px, 1fr) auto 116px; gap: 4px; padding: 2px 10px 6px }
  main > header { flex-wrap: nowrap; gap: 2px }
  h1 { font-size: 1.1rem; line-height: 1; white-space: normal }
  h1 em { white-space: nowrap }
  .below { flex-direction: row-reverse }
  .hint { font-size: 0.7rem }
  .message { padding-inline: 4px; font-size: 0.7rem; line-height: 1.1 }
}
