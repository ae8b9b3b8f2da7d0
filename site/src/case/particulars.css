dl { display: grid; gap: 1rem; margin: 0 0 .5rem }
dl > div { display: grid; gap: 0 }
dt { color: var(--muted-foreground); font-size: .75rem; font-weight: 600; letter-spacing: .05em; text-transform: uppercase }
dd { margin: 0; overflow-wrap: anywhere }
dd.muted { font-size: .9rem }
