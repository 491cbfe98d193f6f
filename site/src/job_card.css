.job { display: grid; gap: .625rem }
.job p { margin: 0 }
.job.best { border: 2px solid var(--service); background: color-mix(in oklab, var(--service) 5%, var(--card)) }
.flag { display: flex; align-items: center; gap: .375rem; color: var(--service); font-size: .8125rem; font-weight: 700; letter-spacing: .05em; text-transform: uppercase }
.job-title { display: flex; justify-content: space-between; align-items: start; gap: 1rem }
h2 { display: flex; align-items: center; gap: .375rem }
.best h2 { font-size: 1.375rem }
.down-for { display: grid; text-align: end; white-space: nowrap; line-height: 1.2; font-variant-numeric: tabular-nums }
.best .down-for b { font-size: 1.375rem }
.best .effect { font-size: 1.0625rem; font-weight: 500 }
blockquote { margin: 0; padding: 0 0 0 .75rem; border-inline-start: 3px solid var(--border); overflow-wrap: anywhere }
.reporters { flex: 1 1 12rem }
