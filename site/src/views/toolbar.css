.toolbar { display: flex; align-items: center; gap: 0.25rem; max-width: 100% }
.toolbar > button { flex: none }
.toolbar > .hands { flex: 0 1 auto; min-width: 0; max-width: 18rem }
.title { overflow: hidden; text-overflow: ellipsis; white-space: nowrap }
