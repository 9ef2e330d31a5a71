.trend { display: flex; justify-content: center; margin-top: auto }
.trend a { display: flex; flex: 1 1 0; flex-direction: column; justify-content: end; align-items: center; min-width: 0; border-radius: 6px; color: inherit; font-size: .75rem; text-decoration: none }
.trend a:hover { background: var(--muted) }
.trend span { width: min(70%, 3rem); background: var(--fate); print-color-adjust: exact }
.trend .downgraded { border-radius: 4px 4px 0 0 }
.trend small { width: 100%; padding-top: .3rem; border-top: 1px solid var(--border); font-size: min(.75rem, 2.6vw); text-align: center; white-space: nowrap }
