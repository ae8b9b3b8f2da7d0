.offer { display: grid; grid-template-columns: minmax(0, 1fr) 23rem; gap: 2rem; align-items: start }
.offer > section { position: sticky; top: 4.5rem }
.picked { flex: 1; min-width: 0; font-weight: 600; overflow-wrap: anywhere }

@media (width < 58rem) {
  .offer { grid-template-columns: minmax(0, 1fr) }
  .offer > section { position: static; order: -1 }
}
