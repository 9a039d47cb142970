.queue { display: grid; gap: .75rem; padding: 0; list-style: none }
.queue > li { display: flex; flex-wrap: wrap; align-items: center; gap: .75rem 1rem; padding-block: 1rem }
.queue > li > button { margin-inline-start: auto }
.about { flex: 1 1 14rem }
.about > * { margin: .1rem 0 }
.about h2 { font-size: 1.25rem }
.message { font-style: italic }
.queue > .held { border-color: var(--primary) }
.hold { display: flex; flex-wrap: wrap; align-items: center; justify-content: space-between; gap: .5rem 1rem; width: 100% }
.hold .row { --gap: .5rem }

/* These keep what's scrolled to clear of the bars at the top and the foot of the window. */
.held, .hold .row { scroll-margin-block: 4.5rem }
