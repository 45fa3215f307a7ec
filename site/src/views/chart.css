.reveal { margin-bottom: 0.4rem; font-size: 0.82rem }

.chart {
  container-type: inline-size;
  display: grid;
  grid-template-columns: repeat(5, minmax(0, 1fr));
  gap: 0.125rem;
}

.cell {
  --domino-width: 100%;
  --letter-size: 4cqw;
  display: grid;
  grid-template-columns: minmax(0, 1fr);
  align-content: start;
  gap: 0.125rem;
  padding: 0.25rem;
  border-radius: 0.45rem;
  transition: background-color 0.35s;
}

.cell[data-holder] { background: color-mix(in srgb, var(--holder) 24%, transparent) }
.changed { box-shadow: inset 0 0 0 2px var(--gold) }
.cell[aria-pressed="true"] { box-shadow: inset 0 0 0 2px var(--foreground) }
.cell > :global(.real-tag) { margin: 0.15rem -0.15rem 0 }
.marks { display: flex; align-items: center; justify-content: space-around; height: var(--letter-size) }

small {
  overflow: hidden;
  text-overflow: ellipsis;
  white-space: nowrap;
  font-size: 0.68rem;
  font-weight: 600;
  color: inherit;
}

.played :global(svg) { opacity: 0.25 }
.played small { font-weight: 400; color: var(--muted-foreground) }

/* With room for ten columns, the set is a staircase, where a number runs along a row and down a column. */
@media (width >= 42rem) {
  .chart { grid-template-columns: repeat(10, minmax(0, 1fr)) }
  .cell { --letter-size: 2.05cqw; grid-area: var(--row) / var(--column) }
}

/* Stet's look would frame every cell, which would hide the rings. */
@media (forced-colors: active) {
  .cell { forced-color-adjust: none; border: 0; color: CanvasText; outline-color: Highlight }
  .cell, .cell[data-holder] { background: none }
}

@media print, (forced-colors: active) {
  .played :global(svg) { opacity: 0.45 }

  /* The rings are in the text's color here, so the picked tile's frame is a double one. */
  .cell[aria-pressed="true"]:not(:focus-visible) { box-shadow: none; outline: 4px double var(--foreground); outline-offset: -2px }
}
