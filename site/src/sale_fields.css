.cards { grid-template-columns: repeat(auto-fill, minmax(min(27rem, 100%), 1fr)) }
.ticks { display: flex; flex-wrap: wrap; gap: .5rem 1.5rem }
.ticks > small { flex-basis: 100% }
.family { display: grid; gap: .75rem }
.line { display: grid; grid-template-columns: 1fr repeat(2, minmax(0, min(7.5rem, 29%))); gap: .5rem; align-items: center }
.line > small { text-align: end }
.line label { display: flex; font-weight: 400 }
.grade { display: grid; line-height: 1.3 }
.line:not(.muted) .grade { font-weight: 600 }
.grade small { font-weight: 400 }

/* On a phone, a grade's name goes above its fields, so that no figure is cut off. */
@media (max-width: 32rem) {
  .line { grid-template-columns: repeat(2, minmax(0, 1fr)); row-gap: .25rem; align-items: start }
  .line h2, .grade { grid-column: 1 / -1 }
  .grade { display: flex; justify-content: space-between; gap: 1rem }
  .line > small { text-align: start }
}
