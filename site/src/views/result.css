.result { outline: none }
.scored { font: 700 1.1rem var(--font-heading); color: var(--primary-text) }
.who { display: flex; align-items: center; gap: 0.35rem }
.who b { max-width: min(9rem, 20vw); overflow: hidden; text-overflow: ellipsis; white-space: nowrap }
.left { --domino-width: 2.6rem; display: flex; flex-wrap: wrap; align-items: center; gap: 0.2rem }
.tools { display: flex; margin-inline-start: auto }
.misfit { margin: 0 }
