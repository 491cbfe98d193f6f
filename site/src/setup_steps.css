.steps { display: grid; gap: .625rem; padding: 0; list-style: none }
.steps li { display: flex; align-items: center; gap: .625rem; margin: 0; color: var(--muted-foreground) }
.steps .done { color: var(--success) }
