.welcome { display: grid; min-height: 100dvh; grid-template-columns: 1fr 1fr }
.welcome > section { display: grid; gap: 2.5rem; align-content: center; padding: 3rem clamp(1.5rem, 6vw, 6rem); color: #f4f1e8; background: #1b2f4b }
.welcome > section :global(.brand), .welcome > section :global(svg) { color: #e3c585 }
.welcome > div { align-content: center; justify-content: center; padding: 2rem 1.5rem }
.motto { font: 2.6rem / 1.15 var(--font-heading); text-wrap: balance }
ul { display: grid; gap: 1.5rem; max-width: 28rem; padding: 0; list-style: none }
li { display: grid; grid-template-columns: auto 1fr; gap: 1rem }
li :global(svg) { width: 1.4rem; height: 1.4rem }
li p { color: #c3cddc }

@media (width < 48rem) {
  .welcome { grid-template-columns: 1fr; align-content: start }
  .welcome > section { gap: 1rem; padding-block: 1.5rem }
  .motto { font-size: 1.7rem }
  ul { display: none }
}
