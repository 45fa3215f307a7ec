.viewers { display: flex; flex-wrap: wrap; align-items: center; gap: 0.3rem; padding-inline: 0.25rem; font-size: 0.82rem }
.offered { display: contents }
.offered button { gap: 0.25rem; padding-inline: 0.35rem }
.offered [aria-pressed="true"] { box-shadow: 0 0 0 2px var(--holder) }
.name { max-width: 4rem; overflow: hidden; text-overflow: ellipsis; white-space: nowrap }
.link { margin-inline-start: auto; font-size: inherit }
