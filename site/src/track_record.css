.counts { display: block; margin-top: .3rem; font-weight: 600 }
.flags { display: grid; gap: .15rem; max-width: 38rem; margin-top: .4rem; padding-inline-start: .6rem; border-inline-start: 2px solid var(--warning); font-size: .85rem; font-weight: 400; overflow-wrap: anywhere }
.flags > strong { display: flex; gap: .35rem; align-items: center }
.flags > p { margin: 0 }
