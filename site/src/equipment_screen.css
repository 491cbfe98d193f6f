.need + .need::before { content: "and "; color: var(--muted-foreground) }
