.letter {
  display: inline-grid;
  flex: none;
  place-items: center;
  width: var(--letter-size, 1.15rem);
  height: var(--letter-size, 1.15rem);
  border-radius: 28%;
  background-color: var(--holder);
  color: var(--on-holder);
  font: 700 calc(var(--letter-size, 1.15rem) * 0.68) / 1 var(--font-sans);
  transition: background-color 0.35s, color 0.35s;
}

.letter.crossed { position: relative; isolation: isolate; background: none; color: var(--muted-foreground); font-weight: 400 }

/* A gradient would be simpler, but it prints as a pale blur. */
.stroke { position: absolute; z-index: -1; width: 118%; height: 9%; min-height: 1px; rotate: -45deg; background: var(--flag) }

/* Like its pass on the list of moves, a cross that's in doubt has a dashed frame and a question mark. */
.letter.doubted { outline: 1px dashed var(--flag); outline-offset: -1px }

.doubted::after {
  content: "?";
  position: absolute;
  inset: -0.55em -0.3em auto auto;
  width: 1.1em;
  border-radius: 50%;
  background: var(--flag);
  color: var(--on-holder);
  font: 700 0.85em / 1.1 var(--font-sans);
  text-align: center;
}

/* The real holder has a tag with an eye, and a pointer under its letter, so its cross stays in view. */
.real-tag {
  display: flex;
  flex: none;
  align-items: center;
  justify-content: center;
  gap: 0.1rem;
  min-width: 0;
  padding-inline: 0.1rem;
  border: 1px solid var(--foreground);
  border-radius: 0.25rem;
  background: var(--foreground);
  color: var(--paper);
  font: 600 0.6rem / 1.35 var(--font-sans);
}

.real-tag span { overflow: hidden; text-overflow: ellipsis; white-space: nowrap }
.real-tag :global(svg) { flex: none; width: 1em; height: 1em }
.unknown { border-style: dotted; background: none; color: var(--foreground); font-weight: 400 }
.letter.real { position: relative }

.real::before {
  content: "";
  position: absolute;
  inset: 100% 10% auto;
  height: 0.35rem;
  background: var(--foreground);
  clip-path: polygon(50% 0, 100% 100%, 0 100%);
}

@media print, (forced-colors: active) {
  .letter, .real-tag { print-color-adjust: exact; forced-color-adjust: none }
  .doubted::after { box-shadow: 0 0 0 1px var(--paper) }
}

@media print {
  .stroke { height: 12% }
}
