.editor { width: min(44rem, 100vw - 1rem); max-width: none }
form { max-width: none; gap: 0.75rem }
footer p { flex: 1 1 14rem; align-self: center; margin: 0; font-weight: 600 }

.picker {
  --domino-width: 100%;
  display: grid;
  grid-template-columns: repeat(5, minmax(0, 1fr));
  width: 100%;
  padding: 0.5rem;
  border-radius: 0.75rem;
  background: var(--cloth);
}

.rack { display: none }
.picker button { min-height: 0; padding: 0.2rem; border-radius: 0.4rem }
.picker [aria-pressed="true"] { background: var(--gold) }
.picker :disabled { opacity: 0.35 }

/* These stay apart from the rest, which only fade, once enough tiles have been picked. */
.picker .set-apart { opacity: 1 }
.set-apart :global(.ivory) { fill: #0b302c; stroke: #4d7d76 }
.set-apart :global(:is(.pip, .bar)) { fill: #4d7d76; stroke: #4d7d76; stroke-width: 0.02 }

@media (width >= 42rem) {
  .picker { grid-template-columns: repeat(10, minmax(0, 1fr)) }
  .picker button { grid-area: var(--row) / var(--column) }

  .rack {
    display: grid;
    grid-area: 1 / 5 / 5 / -1;
    grid-template-columns: repeat(5, 1fr);
    align-self: start;
    gap: 0.4rem;
    padding: 0.6rem;
    border-radius: 0.5rem;
    background: var(--wood);
  }

  .rack i { aspect-ratio: 2; border-radius: 0.3rem; background: #0003 }
}

@media print {
  .picker [aria-pressed="true"] { print-color-adjust: exact }
}

@media (forced-colors: active) {
  .picker button { border: 0 }
  .picker [aria-pressed="true"] { background: Highlight }
}
