.services { display: grid; grid-template-columns: repeat(auto-fit, minmax(min(20rem, 100%), 1fr)); gap: 1rem }
.service { display: flex; align-items: center; gap: 1rem }
.service hgroup { flex: 1; margin: 0 }
.service > :global(.service-icon) { padding: .625rem; border-radius: 50%; background: color-mix(in oklab, var(--service) 12%, transparent); font-size: 1.25rem }
.service.out { border: 2px solid var(--service); background: color-mix(in oklab, var(--service) 6%, var(--card)) }
.service.out h2, .service b { color: var(--service) }
.service b { font-size: 1.5rem; white-space: nowrap; font-variant-numeric: tabular-nums }
