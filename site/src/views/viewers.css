.viewers, .offered { display: flex; flex-wrap: wrap; align-items: center; gap: 0.3rem; font-size: 0.82rem }
.viewers { justify-content: space-between; padding-inline: 0.25rem }
.offered button { gap: 0.25rem; padding-inline: 0.35rem }
.offered [aria-pressed="true"] { box-shadow: 0 0 0 2px var(--holder); font-weight: 700 }
.name { max-width: 4.5rem; overflow: hidden; text-overflow: ellipsis; white-space: nowrap }
.link { font-size: inherit }
