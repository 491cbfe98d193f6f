.stats dd { font-size: 1.25rem }
.story > * { max-width: 42rem }
ol { display: grid; padding: 0; list-style: none }
li { position: relative; display: grid; gap: .125rem; margin: 0 0 0 .3rem; padding: 0 0 1.25rem 1.25rem; border-inline-start: 2px solid var(--border) }
li:last-child { border-color: transparent }
li::before { content: ""; position: absolute; top: .25rem; left: -6px; width: 10px; height: 10px; border-radius: 50%; background: var(--primary) }
li p { margin: 0 }
li .note { justify-self: start; margin-top: .25rem; padding: .5rem .75rem; border-radius: var(--radius); background: var(--muted); white-space: pre-wrap; overflow-wrap: anywhere }
