.brand { font-family: var(--font-heading); font-size: 1.25rem }
.count { padding: 0 .45em; border-radius: 1em; background: var(--primary); color: var(--primary-foreground); font-size: .85em }
.signed-out { visibility: hidden }

/* One's own name gets only the room that the menu leaves. */
.shell > header > nav { flex: none }
.account { flex: 1 1 0; justify-content: end; min-width: 3rem }
.account > :global(button) { max-width: 100% }
.own-name { max-width: 12rem; overflow: hidden; text-overflow: ellipsis; white-space: nowrap }
