.domino { display: block; flex: none; width: var(--domino-width, 3.25rem); height: auto; overflow: visible }
.ivory { fill: #fffaf0; stroke: #a89a7e; stroke-width: 0.04 }
.bar { stroke: #a89a7e; stroke-width: 0.04 }
.pip { fill: #221d17 }

.letter {
  display: inline-grid;
  flex: none;
  place-items: center;
  width: var(--letter-size, 1.15rem);
  height: var(--letter-size, 1.15rem);
  border-radius: 28%;
  background-color: var(--holder);
  color: var(--on-holder);
  font: 700 calc(var(--letter-size, 1.15rem) * 0.68) / 1 var(--font-sans);
  transition: background-color 0.35s, color 0.35s;
}

.letter.crossed {
  background: linear-gradient(to top left, transparent 46%, var(--flag) 48% 52%, transparent 54%);
  color: var(--muted-foreground);
  font-weight: 400;
}
