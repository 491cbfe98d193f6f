.month-picker { display: flex; align-items: center; gap: .25rem }
b { flex: 1; min-width: 8.5rem; text-align: center }
