.split-bar { display: flex; gap: 2px; height: 1.75rem; overflow: hidden; border-radius: 8px; print-color-adjust: exact }
.split-bar span { min-width: 2px; background: var(--fate) }

.ends { display: grid; margin: 0; grid-template-columns: repeat(3, 1fr); gap: 1rem }
.ends dt { color: inherit; font-weight: 500 }
.ends dd { margin: 0; color: var(--muted-foreground); font-size: .875rem }
.ends dt + dd { color: inherit; font-size: clamp(1.25rem, 3vw, 2rem); font-weight: 650; letter-spacing: -.02em }

@media (max-width: 36rem) {
  .ends { grid-template-columns: 1fr; gap: .75rem }
  .ends > div { display: grid; grid-template-columns: 1fr auto; align-items: center }
  .ends dt + dd { grid-area: 1 / 2 / 3 }
}

.results { display: grid; gap: 1.25rem 2rem; align-items: center }
.results .tally { padding-top: 1.25rem; border-top: 1px solid var(--border) }

@media (min-width: 72rem) {
  .results { grid-template-columns: 1fr 20rem }
  .results .tally { padding: 0 0 0 2rem; border-top: 0; border-left: 1px solid var(--border) }
}
