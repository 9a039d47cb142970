.criteria { padding: .75rem 1rem; border-radius: var(--radius); background: var(--muted) }
.criteria h3 { font: 600 .85rem var(--font-sans); color: var(--muted-foreground) }
.criteria ul { margin: .35rem 0 0; padding-inline-start: 1.1rem; list-style: disc }

.progress-bar { display: flex; gap: 2px; height: .6rem; overflow: hidden; border-radius: .3rem }
.progress-bar > span { flex: 1; background: var(--stage) }
