figure { display: grid; gap: .5rem; margin-inline: 0 }
.chart { display: flex; gap: clamp(1px, .3vw, 4px) }
.hours { display: grid; height: 10rem; padding-inline-end: .25rem; color: var(--muted-foreground); font-size: .6875rem; line-height: 1; white-space: nowrap; text-align: end }
.day { display: grid; flex: 1; gap: .25rem; min-width: 0; grid-template-columns: minmax(0, 1fr) }
.day small { display: flex; justify-content: center; color: var(--muted-foreground); font-size: .6875rem }
.track { position: relative; height: 10rem; border-radius: 3px; overflow: hidden; background: linear-gradient(transparent calc(100% - 1px), var(--background) 0) 0 0 / 100% 25%, color-mix(in oklab, var(--primary) 10%, var(--background)) }
.uncounted .track { opacity: .3 }
.bar { position: absolute; inset-inline: 0; min-height: 2px; background: var(--service) }
@media (max-width: 48rem) { .day .minor { visibility: hidden } }

figcaption { display: flex; flex-wrap: wrap; justify-content: end; gap: .25rem 1rem; margin: 0; font-size: .8125rem }
.swatch { width: .75rem; height: .75rem; border-radius: 3px; background: var(--service) }
