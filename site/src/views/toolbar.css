.toolbar { display: flex; align-items: center; gap: 0.25rem; max-width: 100% }
.toolbar > :global(button) { flex: none }
.toolbar > .hands { flex: 0 1 auto; min-width: 0; max-width: 18rem }
.title { overflow: hidden; text-overflow: ellipsis; white-space: nowrap }

/* On a phone the title has a row to itself. */
@media (width < 32rem) {
  .toolbar { flex-basis: 100%; flex-wrap: wrap }
  .toolbar > .hands { flex-basis: 100%; justify-content: space-between; max-width: 100% }
  .toolbar > .primary { margin-inline-start: auto }
}
