.ledger { display: flex; flex-wrap: wrap; gap: 0.25rem 0.8rem; padding: 0; list-style: none; font-size: 0.82rem }
li { display: flex; align-items: center; gap: 0.3rem; margin: 0; font-variant-numeric: tabular-nums }
.total { margin-inline-start: auto; font-weight: 700 }
