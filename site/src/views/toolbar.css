.toolbar { display: flex; flex-wrap: wrap; align-items: center; gap: 0.25rem; max-width: 100% }
.hands { max-width: min(18rem, 100%) }
.title { overflow: hidden; text-overflow: ellipsis; white-space: nowrap }
