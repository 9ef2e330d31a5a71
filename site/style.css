@import "stet/look";

@palette { color: #26734d; gray: warm }

:root { --radius: 10px; --font-size: 15px; --forest: #17402d }

small { color: var(--muted-foreground) }
.alert { max-width: none; margin-bottom: 0 }
.list > li { align-items: center; column-gap: .75rem }
.columns { align-items: start }
.cards { display: grid; gap: 1rem; grid-template-columns: repeat(auto-fill, minmax(min(22rem, 100%), 1fr)) }
.cards > .card { align-content: start }

.input > input { min-width: 0; text-align: end; font-variant-numeric: tabular-nums }
.input > span { padding-inline: .3rem; color: var(--muted-foreground) }

/* A table with no pages gives every column one width, whatever it holds. This fits each to its words. */
.fitted table { table-layout: auto; min-width: 0 }
.fitted thead * { white-space: normal }
.fitted thead button { height: auto; padding-block: .35rem; text-align: inherit }

/* Signing in */
.signed-out { visibility: hidden }
.sign-in-again { width: 26rem; border: 0; background: none; box-shadow: none }
.sign-in-again[open] { display: grid; gap: 1rem }
.sign-in-again > .row { order: -1 }
.sign-in-again::backdrop { background: var(--background) }
fieldset[name=code] { display: contents }

/* A long form's total and buttons stay in view, above a phone's navigation. */
form:has(> .save-bar) { max-width: none }
:root:has(.save-bar) { scroll-padding-bottom: 10rem }
.save-bar { position: sticky; bottom: .75rem; z-index: 2; display: flex; flex-wrap: wrap; align-items: center; gap: .5rem; padding: .6rem 1rem; border: 1px solid var(--border); border-radius: var(--radius); background: var(--card); box-shadow: 0 4px 20px #0002 }
.save-bar p { display: grid; margin: 0 1.25rem 0 0; color: var(--muted-foreground); font-size: .8rem; line-height: 1.3 }
.save-bar p:last-of-type { margin-inline-end: auto }
.save-bar output { color: var(--foreground); font-size: 1.15rem; font-weight: 600; font-variant-numeric: tabular-nums }
@media (max-width: 47.99rem) {
  .save-bar { bottom: 4.5rem }
  .save-bar .wide-only { display: none }
}

/* Figures that add up, as on a receipt. */
.tally { display: grid; margin: 0; grid-template-columns: 1fr; gap: .4rem }
.tally > div { display: flex; justify-content: space-between; gap: 1rem }
.tally dt { color: inherit; font: inherit }
.tally dd { margin: 0; white-space: nowrap; font-variant-numeric: tabular-nums }
.tally > .total { padding-top: .5rem; border-top: 1px dashed var(--input); font-weight: 600 }
blockquote { white-space: pre-line; overflow-wrap: anywhere }

/* What became of some weight. Each of these has the same color wherever it's shown. */
.in-grade { --fate: light-dark(#3f9468, #4fae7d) }
.downgraded { --fate: light-dark(#eda921, #f0b94b) }
.lost { --fate: light-dark(#b8352b, #ee6a5e) }
.extra { --fate: light-dark(#4a86c9, #73aaea) }
.dot::before { content: ""; display: inline-block; flex: none; width: .65em; height: .65em; margin-inline-end: .5em; border-radius: 3px; background: var(--fate); print-color-adjust: exact }

@media print { :is(main, main > section) > header :is(button, .button) { display: none } }
