figure { display: grid; grid-template-columns: min(7.5rem, 36%) 1fr min(7.5rem, 36%); gap: .25rem 0; margin: 0; font-size: 13px; line-height: 1.25 }
figure > small { padding-inline: 12px; white-space: nowrap }
figure > small:first-child { text-align: end }
figure > small + small { grid-column: 3 }
figure svg { display: block; width: 100% }
figure path { fill: var(--fate); stroke: var(--fate); stroke-width: .5; vector-effect: non-scaling-stroke; opacity: .9 }
figure path.in-grade { opacity: .35 }
figure ul { position: relative; margin: 0; padding: 0; list-style: none }
figure li { position: absolute; inset-inline: 0; display: flex; flex-direction: column; justify-content: center; min-height: 1px; margin: 0; padding-inline: 8px }
figure li > * { flex: none; overflow: hidden; white-space: nowrap; text-overflow: ellipsis }
.sources li { border-right: 4px solid; text-align: end }
.targets li { border-left: 4px solid }

.differences { display: grid; grid-template-columns: 1fr auto auto; column-gap: .9rem; margin: 0; padding: 0; font-size: .925rem }
.differences li { display: grid; grid-column: 1 / -1; grid-template-columns: subgrid; margin: 0; padding-block: .45rem; border-top: 1px solid var(--border) }
.differences .dot { display: flex; align-items: baseline }
.differences .number { text-align: end; white-space: nowrap }
article { break-inside: avoid }
