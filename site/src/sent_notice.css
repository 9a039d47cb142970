/* Its text may be long, so that gets a row to itself. */
:global(.toast):has(> .sent-notice) { flex-wrap: wrap; justify-content: end; border: 2px solid var(--primary) }
.sent-notice ~ :global(:not(button)) { flex-basis: 100%; max-height: 45dvh; overflow-y: auto }

/* It stays, so it mustn't keep anyone from the end of the page. */
:global(body):has(.sent-notice) { padding-bottom: calc(45dvh + 6rem) }
