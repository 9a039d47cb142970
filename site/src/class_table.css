.legend { display: inline-flex; align-items: center; gap: .35rem; font-size: .85rem }
.rings { display: inline-flex; gap: 2px; vertical-align: middle }
.rings i { width: .9rem; height: .9rem; border: 2px solid var(--stage); border-radius: 50% }
.is-seen_once i:first-child, .is-confirmed i { background: var(--stage) }

/* The names stay in view while the statuses scroll, so they mustn't take the whole width. */
.class-table :global(tbody .wrap) { min-width: 0 }
.learner { width: max-content; max-width: min(35vw, 20rem) }

/* Skills' titles wrap, so that more of their columns fit. */
.class-table :global(tr > :nth-child(n + 3)) { min-width: 5.5rem; padding-inline: .4rem; text-align: center }
.class-table :global(thead th:nth-child(n + 3)), .class-table :global(thead th:nth-child(n + 3) *) { justify-content: center; white-space: normal; line-height: 1.2 }
.class-table :global(thead th) { padding-block: .5rem; vertical-align: bottom }
