.choice { display: flex; flex-wrap: wrap; align-items: center; gap: 0.15rem 0.4rem }
.pips { font: 700 1.2rem var(--font-heading) }
