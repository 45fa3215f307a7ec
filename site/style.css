@import "stet/look";

@palette { color: #14665c; gray: warm }

:root {
  --font-heading: "Iowan Old Style", "Palatino Linotype", Palatino, Georgia, serif;
  --wall: #f6efe0;
  --paper: #fffdf7;
  --rule: #e4d9c1;
  --cloth: radial-gradient(ellipse at center, #1c7166, #0f4842);
  --wood: #7b4a28;
  --gold: #e9b234;
  --flag: #c01832;
  --on-holder: #fff;

  /* In one column, the slider and its buttons are a bar along the bottom, of one row or two. */
  --above-transport: 4.25rem;
  @media (width < 32rem) { --above-transport: 6.25rem }
}

html, body { background: var(--wall) }

/* Each holder has one color wherever it appears, in a deep shade for paper and a pale one for the dark. */
[data-holder] { --holder: var(--deep) }
[data-holder="south"] { --deep: #1c7a4f; --pale: #69cf9c }
[data-holder="east"] { --deep: #bd4f1a; --pale: #f59a66 }
[data-holder="north"] { --deep: #1a6fa8; --pale: #74bcee }
[data-holder="west"] { --deep: #93409a; --pale: #dc9be2 }
[data-holder="asleep"] { --deep: #756e62; --pale: #b0aa9e }

@media screen and (prefers-color-scheme: dark) {
  :root { --wall: #171a19; --paper: #212624; --rule: #39413e; --flag: #ff8794; --on-holder: #171a19 }
  [data-holder] { --holder: var(--pale) }
}

/* A printer leaves out backgrounds, and forced colors replace them and remove shadows. So each mark
   that's drawn with those says that it keeps them, and takes its colors from these. */
@media print {
  :root { --gold: var(--foreground); --cloth: var(--paper) }
  .primary { print-color-adjust: exact }
}

@media (forced-colors: active) {
  :root, [data-holder] {
    --foreground: CanvasText;
    --muted-foreground: CanvasText;
    --holder: CanvasText;
    --gold: CanvasText;
    --flag: CanvasText;
    --paper: Canvas;
    --on-holder: Canvas;
  }
}

.panel {
  display: grid;
  grid-template-columns: minmax(0, 1fr);
  gap: 0.625rem;
  padding: 0.875rem 1rem;
  border: 1px solid var(--rule);
  border-radius: 0.875rem;
  background: var(--paper);
}

/* A name, a title or a note can be wider than a phone, with nowhere to break. A table's figures stay whole. */
body { overflow-wrap: anywhere }
table { overflow-wrap: normal }

.panel :is(h2, h3, p, ul) { margin: 0 }
.panel h2 { font-size: 1.15rem }
.panel :is(table, thead, tr, th, td) { background: none }
.fine-print { font-size: 0.8rem; color: var(--muted-foreground) }

@media print, (prefers-reduced-motion: reduce) {
  * { animation: none !important; transition: none !important }
}

@media (width < 42rem) {
  .panel { padding-inline: 0.7rem }
  .panel :is(th, td) { min-width: 0; padding-inline: 0.15rem; font-size: 0.75rem }

  /* Three players' columns have to fit beside the others, so a long name wraps. */
  .panel th button {
    width: max-content;
    max-width: 17vw;
    height: auto;
    margin-inline: 0;
    padding-inline: 0;
    gap: 0;
    white-space: normal;
    overflow-wrap: anywhere;
  }
}
