.candidate { display: flex; flex: 1; gap: .9rem; align-items: center; min-width: 0; padding-block: .3rem }
.moves { display: flex; gap: .2rem; margin-inline-start: auto }
del { color: var(--muted-foreground) }
.own-list li, .struck li { align-items: center; padding-block: .35rem }
footer small { display: flex; gap: .4rem; align-items: center }
.alert { max-width: none }
summary { font-size: .9rem }

@media (width < 36rem) {
  .candidate { display: grid; grid-template-columns: auto 1fr; gap: .3rem .6rem; align-items: start }
  .moves { grid-column: 2 }
}
