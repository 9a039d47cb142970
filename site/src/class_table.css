.legend { display: inline-flex; align-items: center; gap: .35rem; font-size: .85rem }
.rings { display: inline-flex; gap: 2px; vertical-align: middle }
.rings i { width: .9rem; height: .9rem; border: 2px solid var(--stage); border-radius: 50% }
.is-seen_once i:first-child, .is-confirmed i { background: var(--stage) }
