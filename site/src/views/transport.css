.transport { display: flex; align-items: center; gap: 0.125rem }
.transport input { flex: 1; min-width: 0; margin-inline: 0.5rem }
.primary { border-radius: 50% }

.counter {
  min-width: 3.4rem;
  text-align: end;
  white-space: nowrap;
  font-variant-numeric: tabular-nums;
  color: var(--muted-foreground);
}

/* In one column the page is long, so the controls stay within reach. */
@media screen and (width < 70rem) {
  .transport {
    position: fixed;
    inset: auto 0 0;
    z-index: 5;
    padding: 0.5rem 0.75rem;
    border-top: 1px solid var(--rule);
    background: var(--paper);
  }
}

/* Beside the buttons, a phone's slider would be too short to reach every step. */
@media screen and (width < 32rem) {
  .transport { flex-wrap: wrap; justify-content: space-between }
  .transport input { order: -1; flex-basis: 100%; margin: 0 0 0.375rem }
}
