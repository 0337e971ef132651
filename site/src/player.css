.player { display: flex; flex: 20 1 16rem; align-items: center; gap: 0.75rem }
.player button { flex: none; width: 6.5rem }
.player input { flex: 1; min-width: 0 }

select { flex: 1 1 7.5rem; width: 7.5rem }
