.disputes { display: flex; flex-wrap: wrap; align-items: center; gap: 0.35rem 0.5rem; font-size: 0.82rem }
.disputes button { max-width: 100%; height: auto; white-space: normal; text-align: start }
.dispute { gap: 0.4rem; border-color: var(--gold); background: color-mix(in srgb, var(--gold) 12%, var(--paper)); outline: none }
.seat-offer button { white-space: normal; text-align: start }
.note { display: flex; gap: 0.5rem }
.note input { flex: 1; min-width: 0 }
