.offer { display: grid; grid-template-columns: minmax(0, 1fr) 23rem; gap: 2rem; align-items: start }
.offer > section { position: sticky; top: 4.5rem }
.candidate { flex: 1; min-width: 0; overflow-wrap: anywhere }
.picked { font-weight: 600 }

@media (width < 58rem) {
  .offer { grid-template-columns: minmax(0, 1fr) }
  .offer > section { position: static; order: -1 }
}
