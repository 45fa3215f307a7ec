.next-move { border-color: var(--primary); outline: none }
header, form, .tray { display: flex; flex-direction: row; align-items: center; gap: 0.5rem }
h2, input { flex: 1; min-width: 0 }
.tray b { flex: none; font-size: 0.85rem }
.plays { display: flex; flex-wrap: wrap; align-items: center; gap: 2px; min-height: 1.75rem }

.play { --domino-width: 2.7rem; width: auto; min-height: 0; padding: 2px; border-radius: 0.35rem }
.play:hover { background: var(--primary) }
.suspect { border: 1px dashed var(--flag); padding: 1px; opacity: 0.6 }

@media (pointer: coarse) {
  .play { --domino-width: 3.4rem; padding-block: 0.35rem }
}
