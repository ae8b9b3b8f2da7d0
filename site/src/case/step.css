.step { border-top: 3px solid var(--input) }
.step.yours { border-top-color: var(--primary) }
h2 { display: flex; gap: .6rem; align-items: center }
h2 > :global(svg) { flex: none; color: var(--muted-foreground) }
.yours h2 > :global(svg) { color: var(--primary-text) }
