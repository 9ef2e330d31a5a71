// The totals of one load or of many, by weight and in money.
import messages { translate }
import ../../share/comparison { Totals }
import ./rounding { RoundingLine, rounding_of }
import ./units { kg, money, share, signed }

table Say                              | text: Literal? {
  of_weight(share: Text, weight: Text) | `{share} of {weight}`
}

Say is translated

pub view Results(totals: Totals) {
  <div class="card results">
    <Split totals={totals}/>
    <MoneyTally totals={totals}/>
  </div>
}

// The three ends that a collected gram can come to.
view Split(totals: Totals) {
  live whole = totals.weighed_in

  <div class="stack">
    <SplitBar totals={totals}/>
    <dl class="ends">
      <div>
        <dt class="dot in-grade">{translate("Sold in grade")}</dt>
        <dd>{kg(totals.in_grade)}</dd>
        <dd>{say(:of_weight(share(totals.in_grade, @whole), kg(@whole)))}</dd>
      </div>
      <div>
        <dt class="dot downgraded">{translate("Downgraded")}</dt>
        <dd>{kg(totals.downgraded)}</dd>
        <dd>"{share(totals.downgraded, @whole)} ({signed(-totals.downgrade_cost)})"</dd>
      </div>
      <div>
        <dt class="dot lost">{translate("Lost")}</dt>
        <dd>{kg(totals.lost)}</dd>
        <dd>"{share(totals.lost, @whole)} ({signed(-totals.lost_cost)})"</dd>
      </div>
    </dl>
  </div>
}

view SplitBar(totals: Totals) {
  live parts: List<(Literal, Int)> = [
    ("in-grade", totals.in_grade),
    ("downgraded", totals.downgraded),
    ("lost", totals.lost),
  ]

  <div class="split-bar" aria-hidden="true">
    for (kind, grams) in @parts if grams > 0 key kind {
      <span class={kind} style.flex-grow="{grams}"></span>
    }
  </div>
}

// Goes from what the collection was worth to what the buyer's weights came to.
view MoneyTally(totals: Totals) {
  live rounding =
    rounding_of([totals.worth, -totals.downgrade_cost, -totals.lost_cost, totals.extra_value])

  <dl class="tally">
    <div><dt>{translate("Worth by our weights")}</dt><dd>{money(totals.worth)}</dd></div>
    <div>
      <dt class="dot downgraded">{translate("Downgrading")}</dt>
      <dd>{signed(-totals.downgrade_cost)}</dd>
    </div>
    <div>
      <dt class="dot lost">{translate("Lost weight")}</dt><dd>{signed(-totals.lost_cost)}</dd>
    </div>
    if totals.extra > 0 {
      <div>
        <dt class="dot extra">{translate("Extra weight")}</dt><dd>{signed(totals.extra_value)}</dd>
      </div>
    }
    if @rounding != 0 { <RoundingLine amount={@rounding}/> }
    <div class="total"><dt>{translate("Sold for")}</dt><dd>{money(totals.paid)}</dd></div>
  </dl>
}
