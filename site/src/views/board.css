.board {
  display: grid;
  grid-template: 3rem 12.5rem auto / 4.25rem minmax(0, 1fr) 4.25rem;
  gap: 0.25rem;
  padding: 0.5rem;
  border: 0.45rem solid var(--wood);
  border-radius: 1.1rem;
  background: var(--cloth);
  box-shadow: inset 0 0 1rem #0007, 0 2px 6px #0003;
  color: #fffaf0;
  font-size: 0.8rem;
}

/* The cloth is dark by day too, so the seats wear their pale colors on it. */
@media screen and (forced-colors: none) {
  .board :global([data-holder]) { --holder: var(--pale); --on-holder: #171a19 }
}

.line, .opening { grid-area: 2 / 2 }
.line { width: 100%; height: 100%; overflow: visible; filter: drop-shadow(0 2px 1.5px #0008) }
.laid { animation: appear 0.3s }
.latest { fill: none; stroke: var(--gold); stroke-width: 0.16 }
.opening { place-self: center; max-height: 100%; overflow: hidden; text-align: center; margin: 0; font: italic 1.2rem var(--font-heading) }
.ends { grid-area: 3 / 1 / 4 / 4; place-self: end; margin: 0; padding: 0.2rem; font-weight: 600 }

.player { display: flex; align-items: center; justify-content: center; gap: 0.35rem }
.player[data-side="north"] { grid-area: 1 / 1 / 2 / 4; flex-wrap: wrap; align-content: start; row-gap: 0 }
.player[data-side="west"] { grid-area: 2 / 1; flex-direction: column }
.player[data-side="east"] { grid-area: 2 / 3; flex-direction: column }
.player[data-side="south"] { grid-area: 3 / 1 / 4 / 4; flex-wrap: wrap; justify-content: start }

.nameplate {
  display: flex;
  align-items: center;
  gap: 0.1rem 0.3rem;
  min-width: 0;
  max-width: 100%;
  padding: 0.2rem 0.35rem;
  border-radius: 0.45rem;
}

.nameplate b { max-width: 100%; overflow: hidden; text-overflow: ellipsis; white-space: nowrap }

/* A long name gives way to its player's pips and passes, and to the open numbers in the corner. */
.player:is([data-side="south"], [data-side="north"]) .nameplate { flex: 1 1 5em; max-width: fit-content }
.player[data-side="south"]::after { content: ""; width: 7em }

/* North's tiles and passes go on a second line. */
.player[data-side="north"]::before { content: ""; order: 1; width: 100%; height: 0.15rem }
.player[data-side="north"] :is(.backs, .lacks) { order: 2 }

.to-move .nameplate { background: #0005; box-shadow: 0 0 0 2px var(--gold) }

.hand {
  --domino-width: calc(10% - 0.2rem);
  display: flex;
  order: -1;
  justify-content: center;
  align-items: center;
  gap: 0.2rem;
  width: 100%;
  min-height: 1.6rem;
}

.backs { display: flex; gap: 2px }
.backs i { width: 0.55rem; height: 1.2rem; border-radius: 2px; background: #e6d9bb; box-shadow: 0 1px 2px #0008 }

:is([data-side="west"], [data-side="east"]) :is(.nameplate, .backs) { flex-direction: column }
:is([data-side="west"], [data-side="east"]) .backs { display: grid; grid: repeat(5, auto) / auto-flow auto; gap: 0 2px }
:is([data-side="west"], [data-side="east"]) .backs i { width: 1.2rem; height: 0.48rem; margin-block: 1px }

/* Pips are outlined and in white, and the numbers passed on are filled and in their player's color. */
.pip-count {
  padding: 0.1rem 0.25rem;
  border: 1px solid #fffaf099;
  border-radius: 0.35rem;
  font-weight: 600;
  line-height: 1.2;
  text-align: center;
}

.lacks {
  padding: 0.15rem 0.25rem;
  border-radius: 0.35rem;
  background: #0006;
  color: var(--holder);
  font-size: 0.9em;
  font-weight: 700;
  line-height: 1.25;
  text-align: center;
}

@keyframes appear { from { opacity: 0 } }

@media (width < 42rem) {
  .board { grid-template: 3rem 12.5rem auto / 3.6rem minmax(0, 1fr) 3.6rem; gap: 0.125rem; padding: 0.3rem; font-size: 0.68rem }
  .nameplate { padding-inline: 0.15rem }
}

/* Without its cloth, the table is drawn in outline. */
@media print, (forced-colors: active) {
  .board { box-shadow: none; color: var(--foreground) }
  .line { filter: none }
  .backs i { border: 1px solid; box-shadow: none }
  .pip-count { border-color: currentColor }
  .lacks, .to-move .nameplate { background: none }
  .to-move .nameplate { outline: 2px solid }
}
