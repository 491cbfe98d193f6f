.board { display: grid; grid-template-columns: minmax(0, 3fr) minmax(0, 2fr); gap: 1.5rem; align-items: start; margin-top: 1.5rem }
@media (max-width: 68rem) { .board { grid-template-columns: minmax(0, 1fr) } }

.alarming { color: var(--service) }

.all-running { display: flex; align-items: center; gap: 1rem }
.all-running > :global(svg) { width: 2.5rem; height: 2.5rem; color: var(--success) }

.pieces-title { margin-top: .75rem }
.pieces { display: grid; grid-template-columns: repeat(auto-fill, minmax(10rem, 1fr)); gap: .5rem }
.pieces button { display: flex; justify-content: start; align-items: start; gap: .5rem; padding: .625rem .75rem; border: 1px solid var(--border); border-radius: var(--radius); background: var(--card); text-align: start }
.pieces button:hover { border-color: var(--primary) }
.pieces button > :global(.service-icon) { margin-top: .2rem }
.pieces span { display: grid; min-width: 0; overflow-wrap: anywhere }
.pieces strong { font-weight: 550 }
