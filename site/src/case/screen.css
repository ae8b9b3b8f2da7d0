h1 { overflow-wrap: anywhere }
.case { display: grid; grid-template-columns: minmax(0, 1fr) 17rem; gap: 2.5rem; align-items: start }
.case > .stack { --gap: 1.5rem }
.case > .stack > :global(*) { --gap: .75rem }
.papers:not([hidden]) { display: grid; gap: 1.5rem }

@media (width < 58rem) {
  .case { grid-template-columns: minmax(0, 1fr) }
}
