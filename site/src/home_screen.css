.cases { display: grid; grid-template-columns: repeat(auto-fill, minmax(min(21rem, 100%), 1fr)); gap: 1rem; padding: 0; list-style: none }
.cases > li { position: relative; display: grid; gap: .4rem; align-content: start; margin: 0; overflow-wrap: anywhere }
.cases > li > * { margin: 0 }
.cases > li:hover { border-color: var(--primary-text) }
.cases > .yours { box-shadow: inset 0 3px var(--primary) }
.cases a { color: inherit; text-decoration: none }

/* The whole card opens the case. */
.cases a::after { position: absolute; inset: 0; content: "" }
