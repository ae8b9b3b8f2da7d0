.offer { display: grid; grid-template-columns: minmax(0, 1fr) 23rem; gap: 2rem; align-items: start }
/* Flags can make the five taller than the window, so the card scrolls by itself. */
.offer > section { position: sticky; top: 4.5rem; display: grid; grid: auto-flow max-content / minmax(0, 1fr); max-height: calc(100dvh - 5.5rem); overflow-y: auto }
.candidate { flex: 1; min-width: 0; overflow-wrap: anywhere }
.shut-out { display: block; margin-top: .3rem; font-weight: 600 }
.picked { font-weight: 600 }

@media (width < 58rem) {
  .offer { grid-template-columns: minmax(0, 1fr) }
  .offer > section { position: static; order: -1; max-height: none }
}
