.top { display: flex; align-items: start; justify-content: space-between; gap: 1rem }
.history { display: grid; gap: 1rem; padding: 0; list-style: none }
.history > li { display: grid; gap: .35rem; padding-inline-start: .85rem; border-inline-start: 3px solid var(--border) }
.history p { white-space: pre-line }
.withdrawn p { color: var(--muted-foreground); text-decoration: line-through }
