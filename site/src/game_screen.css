.game { display: flex; flex-wrap: wrap; gap: 1.25rem; align-items: start }
.game > div { flex: 3 1 32rem; min-width: 0 }
aside { flex: 1 1 17rem }
aside:empty { display: none }
