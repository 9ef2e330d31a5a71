.split-bar { display: flex; gap: 2px; height: 1.75rem; overflow: hidden; border-radius: 8px; print-color-adjust: exact }
.split-bar span { min-width: 2px; background: var(--fate) }

.ends { display: flex; flex-wrap: wrap; margin: 0; gap: 1rem; container-type: inline-size }
.ends > div { flex: 1 }
.ends dt { color: inherit; font-weight: 500 }
.ends dd { margin: 0; color: var(--muted-foreground); font-size: .875rem }

/* Three weights of 99,999.99 kg fit side by side at this size. Where they don't, one moves down whole. */
.ends dt + dd { color: inherit; font-size: clamp(1.25rem, 5cqi, 2rem); font-weight: 650; letter-spacing: -.02em; white-space: nowrap }

@media (max-width: 36rem) {
  .ends { display: grid; grid-template-columns: 1fr; gap: .75rem }
  .ends > div { display: grid; grid-template-columns: 1fr auto; align-items: center }
  .ends dt + dd { grid-area: 1 / 2 / 3 }
}

.results { display: grid; gap: 1.25rem 2rem; align-items: center }
.results .tally { padding-top: 1.25rem; border-top: 1px solid var(--border) }

@media (min-width: 72rem) {
  .results { grid-template-columns: 1fr 20rem }
  .results .tally { padding: 0 0 0 2rem; border-top: 0; border-left: 1px solid var(--border) }
}
