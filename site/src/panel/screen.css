hgroup { overflow-wrap: anywhere }
.hearing { --gap: 1.5rem; max-width: 48rem }
.hearing > :global(*) { --gap: .75rem }
