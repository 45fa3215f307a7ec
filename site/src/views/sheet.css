.sheet { display: flex; align-items: start; gap: 0.25rem }
.seats, ol { display: grid; grid-template-rows: repeat(4, 1.5rem); gap: 2px; padding: 3px }
.seats { align-items: center }

ol {
  flex: 1;
  grid-auto-flow: column;
  grid-auto-columns: minmax(2rem, 2.75rem);
  margin: 0;
  overflow-x: auto;
  list-style: none;
}

li { display: grid; margin: 0 }

.entry {
  position: relative;
  display: block;
  min-height: 0;
  padding: 0;
  border-radius: 0.3rem;
  background: color-mix(in srgb, var(--holder) 15%, transparent);
  font-size: 0.75rem;
  font-weight: 600;
  text-align: center;
}

.pass { background: var(--holder); color: var(--on-holder) }
.to-come { background: none; color: var(--muted-foreground); font-weight: 400 }
.disputed { text-decoration: underline wavy var(--gold) 1.5px; text-underline-offset: 2px; font-weight: 700 }
.entry:hover { box-shadow: inset 0 0 0 1px var(--holder) }
.entry[aria-current] { z-index: 1; box-shadow: 0 0 0 3px var(--gold) }

.entry:is(.flagged, .doubted) { border: 2px solid var(--flag); background: var(--paper); color: var(--flag); font-weight: 700 }

:is(.flagged, .doubted)::after {
  content: "!";
  position: absolute;
  inset: -5px -5px auto auto;
  z-index: 2;
  width: 0.75rem;
  border-radius: 50%;
  background: var(--flag);
  color: var(--on-holder);
  font-size: 0.6rem;
  line-height: 0.75rem;
}

.entry.doubted { border-style: dashed }
.doubted::after { content: "?" }

@media print, (forced-colors: active) {
  .entry { print-color-adjust: exact; forced-color-adjust: none }
  .entry:not(.pass, .to-come) { color: var(--foreground) }
}

@media (forced-colors: active) {
  .entry { outline-color: Highlight }
}
