.to-do { display: flex; flex-wrap: wrap; gap: .75rem; padding: 0; list-style: none }
.to-do:not(:has(li)) { display: none }
.to-do li { flex: 1 1 auto; min-width: 0; margin: 0 }
.to-do a { display: grid; grid-template-columns: auto 1fr; gap: 0 .75rem; align-items: center; height: 100%; padding: .75rem; color: inherit; text-decoration: none }
.to-do a:hover { border-color: var(--primary) }
.to-do small { overflow: hidden; white-space: nowrap; text-overflow: ellipsis }
.mark { display: grid; grid-row: span 2; place-items: center; width: 2.5rem; height: 2.5rem; border-radius: var(--radius); background: var(--primary); color: var(--primary-foreground); font-size: 1.1rem }
