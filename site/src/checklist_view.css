.summary { display: grid; gap: .5rem }
.tally { font: 600 1.25rem var(--font-heading) }
