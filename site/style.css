/* What several screens share. The rules for one file's views are beside it, in src/. */
@import "stet/look";

@palette { color: #24477a; gray: warm }

:root {
  --font-heading: "Iowan Old Style", Charter, Georgia, "Liberation Serif", serif;
  --font-size: 15px;
  --radius: 10px;
  --background: light-dark(#faf7f2, #141311);
  --unstarted: light-dark(#d3cdc2, #4a463f);
  --seen-once: light-dark(#c27a0a, #e7ab45);
  --confirmed: light-dark(#1f7f50, #58c28b);
}

/* Whatever shows a skill's status takes its color from --stage. */
.is-unstarted { --stage: var(--unstarted) }
.is-seen_once { --stage: var(--seen-once) }
.is-confirmed { --stage: var(--confirmed) }

h1 { font-size: 2rem }
h1, h2, h3, p, li, .wrap, .toast { overflow-wrap: anywhere }
h2 { font-size: 1.3rem; font-family: var(--font-heading); letter-spacing: 0 }
dialog h2 { font-size: 1.4rem }
.badge { flex: none }
.email { color: var(--muted-foreground); font-size: .85rem; font-weight: 400 }
.short-form { max-width: 30rem }

/* With any more, a row's button is cut off on a tablet. */
@media (min-width: 48rem) { td.wrap { min-width: 7rem } }

/* On a phone, toasts sit above the menu. */
@media (max-width: 48rem) { .toasts { --toasts-inset: auto 1rem 4.5rem auto } }
