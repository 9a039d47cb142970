@import "stet/look";

@palette { color: #24477a; gray: warm }

:root {
  --font-heading: "Iowan Old Style", Charter, Georgia, "Liberation Serif", serif;
  --font-size: 15px;
  --radius: 10px;
  --background: light-dark(#faf7f2, #141311);
  --unstarted: light-dark(#d3cdc2, #4a463f);
  --seen-once: light-dark(#c27a0a, #e7ab45);
  --confirmed: light-dark(#1f7f50, #58c28b);
}

/* Whatever shows a skill's status takes its color from --stage. */
.is-unstarted { --stage: var(--unstarted) }
.is-seen_once { --stage: var(--seen-once) }
.is-confirmed { --stage: var(--confirmed) }

h1 { font-size: 2rem }
h1, h2, h3, p, li, .wrap, .toast { overflow-wrap: anywhere }
h2 { font-size: 1.3rem; font-family: var(--font-heading); letter-spacing: 0 }
dialog h2, .sign-in h2 { font-size: 1.4rem }
.brand { font-family: var(--font-heading); font-size: 1.25rem }
.short-form { max-width: 30rem }
.short-form [role=combobox] { width: 100%; margin-top: .4rem }
/* One's own name gets only the room that the menu leaves. */
.shell > header > nav { flex: none }
.account { flex: 1 1 0; justify-content: end; min-width: 3rem }
.account > button { max-width: 100% }
.own-name { max-width: 12rem; overflow: hidden; text-overflow: ellipsis; white-space: nowrap }

.card-grid { display: grid; grid-template-columns: repeat(auto-fill, minmax(min(100%, 20rem), 1fr)); gap: 1rem }
.criteria { padding: .75rem 1rem; border-radius: var(--radius); background: var(--muted) }
.criteria h3 { font: 600 .85rem var(--font-sans); color: var(--muted-foreground) }
.criteria ul { margin: .35rem 0 0; padding-inline-start: 1.1rem; list-style: disc }
.count { padding: 0 .45em; border-radius: 1em; background: var(--primary); color: var(--primary-foreground); font-size: .85em }
.email { color: var(--muted-foreground); font-size: .85rem; font-weight: 400 }
/* A long title is cut short on the button and wraps in the list, and its count always shows. */
.stations > button { width: 100%; max-width: 24rem }
.stations > button .station-title { overflow: hidden; text-overflow: ellipsis; white-space: nowrap }
.station-list [role=option] { height: auto; white-space: normal; overflow-wrap: anywhere }
.station-title { flex: 1; min-width: 0; text-align: start }
.station-title + .muted { flex: none }
.skill .status { min-width: 0; white-space: normal; overflow-wrap: anywhere }
.stats { margin-bottom: 2rem }
.badge { flex: none }
.progress-bar { display: flex; gap: 2px; height: .6rem; overflow: hidden; border-radius: .3rem }
.progress-bar > span { flex: 1; background: var(--stage) }

/* With any more, a row's button is cut off on a tablet. */
@media (min-width: 48rem) { td.wrap { min-width: 7rem } }

/* The names stay in view while the statuses scroll, so they mustn't take the whole width. */
.class-table tbody .wrap { min-width: 0 }
.class-table .learner { width: max-content; max-width: min(35vw, 20rem) }

/* Skills' titles wrap, so that more of their columns fit. */
.class-table tr > :nth-child(n + 3) { min-width: 5.5rem; padding-inline: .4rem; text-align: center }
.class-table thead th:nth-child(n + 3), .class-table thead th:nth-child(n + 3) * { justify-content: center; white-space: normal; line-height: 1.2 }
.class-table thead th { padding-block: .5rem; vertical-align: bottom }

/* On a phone, toasts sit above the menu. */
@media (max-width: 48rem) { .toasts { --toasts-inset: auto 1rem 4.5rem auto } }

.sign-in { width: 100%; max-width: 24rem; margin-inline: auto }
.sign-in button { width: 100% }
.signed-out { visibility: hidden }
.sign-in-again { width: 26rem; border: 0; background: none; box-shadow: none }
.sign-in-again[open] { display: grid; gap: 1rem }
.sign-in-again > .row { order: -1 }
.sign-in-again::backdrop { background: var(--background) }
fieldset[name=code] { display: contents }
