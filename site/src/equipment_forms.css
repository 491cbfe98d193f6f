.equipment-form { display: grid; grid-template-columns: repeat(auto-fit, minmax(min(22rem, 100%), 1fr)); align-items: start; gap: 1.5rem; max-width: none }
.equipment-form > :global(footer) { grid-column: 1 / -1 }

.picker { display: grid; grid-template-columns: auto 1fr; gap: .25rem .5rem; align-items: center }
.picker > div { display: grid; grid-template-columns: repeat(auto-fit, minmax(2.25rem, 1fr)); gap: .25rem }
.picker label { position: relative; display: block; padding: .3rem 0; overflow: hidden; border: 1px solid var(--border); border-radius: 4px; font-size: .8125rem; font-weight: 400; text-align: center; color: var(--muted-foreground) }
.picker input { position: absolute; inset: 0; width: 100%; height: 100%; margin: 0; opacity: 0; cursor: pointer }
.picker label:has(:checked) { background: var(--primary); border-color: var(--primary); color: var(--primary-foreground); font-weight: 600 }
.picker label:has(:focus-visible) { outline: 2px solid var(--ring); outline-offset: 1px }
