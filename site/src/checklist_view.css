.summary { display: grid; gap: .5rem }
.tally { margin: 0; font: 600 1.25rem var(--font-heading) }
