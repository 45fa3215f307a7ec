.page { max-width: 92rem; margin-inline: auto; padding: 0 1.25rem 2rem }

header {
  display: flex;
  flex-wrap: wrap;
  align-items: center;
  justify-content: space-between;
  gap: 0.5rem 1rem;
  padding-block: 0.75rem;
}

h1 { margin: 0; font-size: 1.55rem; color: var(--primary-text) }
hgroup p { margin: 0; font-size: 0.85rem }

main {
  display: grid;
  grid-template-columns: minmax(0, 11fr) minmax(0, 14fr);
  align-items: start;
  gap: 1rem;
}

.lens { margin: 0; padding: 0 }
.replay { display: grid; grid-template-columns: minmax(0, 1fr); gap: 0.75rem }

@media (width < 70rem) {
  .page { max-width: 50rem; padding: 0 0.625rem calc(var(--above-transport) + 0.75rem) }
  main { grid-template-columns: minmax(0, 1fr); gap: 0.75rem }

  /* The chart comes up to the table, behind only what has to stay in sight of it. */
  .replay { display: contents }
  .replay > :global(:is(.board, .viewers, .next-move, [role="alert"])) { order: -2 }
  .knowledge { order: -1 }
}

@media (width >= 70rem) and (height >= 44rem) {
  .knowledge { position: sticky; top: 0.5rem }
}
