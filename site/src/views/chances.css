.choice { display: flex; flex-wrap: wrap; align-items: center; gap: 0.15rem 0.4rem }
.pips { font: 700 1.2rem var(--font-heading) }
.choices :global(tr > :nth-child(3)) { white-space: normal; text-align: center }

/* A phone has no room for the viewer's column, which can be read off the table. */
@media (width < 42rem) {
  .numbers :global(tr > :nth-child(3)) { display: none }

  /* The list of plays has one more column to fit, so each name's sorting arrow goes under it. */
  .panel.choices :global(th button) { max-width: 13.5vw; flex-direction: column }
}
