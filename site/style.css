@import "stet/look";

/* The build works out the page's colors from this one. `stet doc PAGE-PARTS.look` has the other settings, and the classes. */
@palette { color: #28497a; gray: warm }

:root { --font-heading: "Iowan Old Style", "Palatino Linotype", Georgia, "Liberation Serif", serif; --font-size: 15px; --radius: 6px }
.brand { display: inline-flex; gap: .5rem; align-items: center; font: 600 1.1rem var(--font-heading); text-decoration: none }

form.full { max-width: none }
form > footer > small { margin-inline-end: auto; align-self: center }
textarea.long { min-height: 11rem }

/* There's no room for a note beside the buttons, so it goes above them. */
@media (width < 48rem) {
  form > footer:has(> small) { flex-wrap: wrap }
  form > footer > small { flex-basis: 100% }
}

/* A name, with a few lines about them beneath it. */
.person { display: grid; flex: 1; gap: .1rem; min-width: 0; max-width: 38rem; overflow-wrap: anywhere }
.person small { color: var(--muted-foreground) }
.person > span { font-size: .9rem }
.featured { display: flex; gap: 1rem; padding: 1rem; border-radius: var(--radius); background: var(--selected) }
.featured .avatar { flex: none; width: 3.25rem; height: 3.25rem; font-size: 1.1rem; outline: 2px solid var(--card) }
.featured strong { font: 600 1.4rem var(--font-heading) }
.numeral { display: grid; flex: none; place-items: center; width: 2rem; height: 2rem; border-radius: 50%; background: var(--secondary); font-weight: 700 }

.written { max-width: 68ch; line-height: 1.65; white-space: pre-wrap; overflow-wrap: anywhere }
.unsent:has(button) { width: min(48rem, 100% - 2rem); margin: 1.5rem auto 0; padding: 1rem; border: 1px solid var(--warning); border-radius: var(--radius) }

.sign-in { width: 100%; max-width: 24rem; margin-inline: auto }
.signed-out { visibility: hidden }
.sign-in-again { width: 26rem; border: 0; background: none; box-shadow: none }
.sign-in-again[open] { display: grid; gap: 1rem }
.sign-in-again > .row { order: -1 }
.sign-in-again::backdrop { background: var(--background) }
fieldset[name=code] { display: contents }
