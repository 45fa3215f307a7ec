.choice { display: flex; flex-wrap: wrap; align-items: center; gap: 0.15rem 0.4rem }
.pips { font: 700 1.2rem var(--font-heading) }

/* A phone has no room for the viewer's column, which can be read off the table. */
@media (width < 42rem) {
  .numbers :global(tr > :nth-child(3)) { display: none }
}
