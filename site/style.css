@import "stet/look";

@palette { color: #14665c; gray: warm }

:root {
  --font-heading: "Iowan Old Style", "Palatino Linotype", Palatino, Georgia, serif;
  --wall: light-dark(#f6efe0, #171a19);
  --paper: light-dark(#fffdf7, #212624);
  --rule: light-dark(#e4d9c1, #39413e);
  --gold: #e9b234;
  --flag: light-dark(#c01832, #ff8794);
  --on-holder: light-dark(#fff, #171a19);
}

html, body { background: var(--wall) }

/* Each holder has one color, wherever it appears. */
[data-holder="south"] { --holder: light-dark(#1c7a4f, #69cf9c) }
[data-holder="east"] { --holder: light-dark(#bd4f1a, #f59a66) }
[data-holder="north"] { --holder: light-dark(#1a6fa8, #74bcee) }
[data-holder="west"] { --holder: light-dark(#93409a, #dc9be2) }
[data-holder="asleep"] { --holder: light-dark(#756e62, #b0aa9e) }

.panel {
  display: grid;
  grid-template-columns: minmax(0, 1fr);
  gap: 0.625rem;
  padding: 0.875rem 1rem;
  border: 1px solid var(--rule);
  border-radius: 0.875rem;
  background: var(--paper);
}

.panel :is(h2, h3, p, ul) { margin: 0 }
.panel h2 { font-size: 1.15rem }
.fine-print { font-size: 0.8rem; color: var(--muted-foreground) }

@media (prefers-reduced-motion: reduce) {
  * { animation: none !important; transition: none !important }
}
