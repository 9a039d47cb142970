.candidates { display: grid; gap: .5rem }
.candidates label { width: auto; padding: .5rem .75rem; border: 1px solid var(--border); border-radius: var(--radius) }
.candidates label:has(:checked) { border-color: var(--primary) }
.person { display: grid; gap: .15rem; overflow-wrap: anywhere }
