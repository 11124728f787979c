h2 { font: 500 1.6rem var(--font-heading); outline: none }
p { margin-block: 10px; color: var(--muted-foreground) }
b { color: var(--cream) }
button { margin-top: 14px }
