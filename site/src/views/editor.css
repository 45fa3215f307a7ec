textarea { min-height: 2.5rem; word-spacing: 0.2em }

.players { display: grid; grid-template-columns: repeat(2, minmax(0, 1fr)); align-items: end; gap: 0.5rem }
.players label { font-size: 0.8rem }

@media (width >= 42rem) {
  .players { grid-template-columns: repeat(4, minmax(0, 1fr)) }
  .title { grid-column: span 3 }
}
