aside {
  display: grid;
  grid-area: 1 / 1 / 2 / -1;
  align-self: start;
  gap: 0.4rem;
  padding: 0.75rem 0.9rem;
  border-radius: 0.7rem;
  background: var(--wall);
  font-size: 0.85rem;
  line-height: 1.3;
}

header, .key p, .truth { display: flex; align-items: center; gap: 0.5rem }
header h2 { flex: 1 }
.ring { flex: none; width: 1.15rem; height: 1.15rem; border: 2px solid var(--gold); border-radius: 28% }

.truth :global(svg) { flex: none; width: 1.15rem; height: 1.15rem; padding: 0.15rem; border-radius: 0.25rem; background: var(--foreground); color: var(--paper) }

.case { display: grid; grid-template-columns: auto 4.25rem minmax(0, 1fr); align-items: center; gap: 0.4rem }
.held { border-radius: 0.25rem; outline: 2px solid var(--foreground); outline-offset: 1px }
.case b { overflow: hidden; text-overflow: ellipsis; white-space: nowrap }
.reason { font-size: 0.8rem }
.reason .link { font-size: inherit; white-space: normal; text-align: start }
.reason strong { color: var(--flag) }

/* It fits in the empty corner above the staircase. */
@media (width >= 42rem) {
  aside { grid-area: 1 / 6 / 6 / -1; margin-inline-start: 0.25rem }
  .inspector ~ .key { display: none }
}

@media (width < 42rem) {
  .key { grid-row: auto; margin-top: 0.5rem }
  .inspector { position: fixed; inset: auto 0.5rem var(--above-transport); z-index: 4; max-height: 70dvh; overflow-y: auto; box-shadow: 0 2px 1.25rem #0007 }
}

@media print, (forced-colors: active) {
  .truth :global(svg) { print-color-adjust: exact; forced-color-adjust: none }
}
