.editor { width: min(50rem, 100vw - 1rem); max-width: none }
form { max-width: none; gap: 0.75rem }
textarea { min-height: 2.5rem; word-spacing: 0.2em }
footer p { flex: 1 1 14rem; margin: 0; font-weight: 600 }

.players { display: grid; grid-template-columns: repeat(2, minmax(0, 1fr)); align-items: end; gap: 0.5rem }
.players label { font-size: 0.8rem }
.picker { display: grid; grid-template-columns: repeat(5, minmax(0, 1fr)); gap: 1px }
.picker button { --domino-width: 100%; min-height: 0; padding: 0.2rem; border-radius: 0.4rem }
.picker [aria-pressed="true"] { background: var(--primary) }
.picker :disabled { opacity: 0.35 }

@media (width >= 42rem) {
  .players { grid-template-columns: repeat(4, minmax(0, 1fr)) }
  .title { grid-column: span 3 }
  .picker { grid-template-columns: repeat(10, minmax(0, 3.75rem)) }
  .picker button { grid-area: var(--row) / var(--column) }
}
