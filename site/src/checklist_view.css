.summary { display: grid; gap: .5rem }
.tally { margin: 0; font: 600 1.25rem var(--font-heading) }
.card-grid { display: grid; grid-template-columns: repeat(auto-fill, minmax(min(100%, 20rem), 1fr)); gap: 1rem }
