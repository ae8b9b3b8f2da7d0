ol { display: grid; grid-auto-columns: 1fr; grid-auto-flow: column; gap: .35rem; margin-bottom: 1rem; padding: 0; list-style: none }
li { margin: 0; padding-top: .45rem; border-top: 4px solid var(--accent); color: var(--muted-foreground); font-size: .85rem }
li.done { border-color: var(--primary-text) }
li[aria-current] { border-color: var(--warning-mark); color: var(--foreground); font-weight: 600 }

@media (width < 36rem) {
  li { font-size: .7rem }
}
