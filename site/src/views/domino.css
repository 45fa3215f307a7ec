.domino { display: block; flex: none; width: var(--domino-width, 3.25rem); height: auto; overflow: visible }
.ivory { fill: #fffaf0; stroke: #a89a7e; stroke-width: 0.04 }
.bar { stroke: #a89a7e; stroke-width: 0.04 }
.pip { fill: #221d17 }

/* In a dark theme, a ring or a letter would run into an ivory tile. */
@media (forced-colors: active) {
  :global(:is(.cell, .line)) :is(.ivory, .bar) { fill: Canvas; stroke: CanvasText }
  :global(:is(.cell, .line)) .pip { fill: CanvasText }
}
