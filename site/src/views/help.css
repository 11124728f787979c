h2 { font: 500 1.6rem var(--font-heading); outline: none }
p { margin-block: 10px; color: var(--muted-foreground) }
b { color: var(--cream) }
button { margin-top: 14px }
.keys { display: grid; grid-template-columns: 1fr 1fr; column-gap: 28px }

@media (hover: none) {
  .keys { display: none }
}
