@import "stet/look";

@palette { color: #24477a; gray: warm }

:root {
  --font-heading: "Iowan Old Style", Charter, Georgia, "Liberation Serif", serif;
  --font-size: 15px;
  --radius: 10px;
  --paper: light-dark(#f8f5ef, #141311);
}

body { background: var(--paper) }
h1 { font-size: 2rem }
h1, h2, h3, p, li { overflow-wrap: anywhere }
dialog h2 { font-size: 1.4rem }
.brand { font-family: var(--font-heading); font-size: 1.25rem }
.short-form { max-width: 30rem }
.own-name { max-width: 12rem; overflow: hidden; text-overflow: ellipsis; white-space: nowrap }

.sign-in { width: 100%; max-width: 24rem; margin-inline: auto }
.signed-out { visibility: hidden }
.sign-in-again { width: 26rem; border: 0; background: none; box-shadow: none }
.sign-in-again[open] { display: grid; gap: 1rem }
.sign-in-again > .row { order: -1 }
.sign-in-again::backdrop { background: var(--background) }
fieldset[name=code] { display: contents }
