.story { gap: 0.4rem }
header { display: flex; flex-wrap: wrap; align-items: center; justify-content: space-between; min-height: 1.75rem }
.settled { --domino-width: 2.5rem; display: flex; flex-wrap: wrap; align-items: center; gap: 0.25rem }

.flag {
  display: flex;
  gap: 0.5rem;
  padding: 0.5rem 0.7rem;
  border-radius: 0.5rem;
  background: color-mix(in srgb, var(--flag) 11%, transparent);
}

.flag .link { margin-inline-end: 0.4rem }
.flag > :global(svg) { flex: none; margin-top: 0.2rem; color: var(--flag); fill: currentColor }
