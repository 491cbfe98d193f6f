.closing { display: flex; flex-wrap: wrap; align-items: center; gap: .5rem 1rem }
.closing p { flex: 1 1 16rem; max-width: none; margin: 0 }
