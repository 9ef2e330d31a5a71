// The report on a load that has the buyer's weights.
import fields
import messages { translate }
import extra/data_table { column }
import ../../share/comparison { Outcome, compare }
import ../../share/sales { Sale, totals_of }
import ../../src/loads { Entry, Load }
import ../../src/materials { Family }
import ../../src/places { Breakdown }
import ./family_report { FamilyReport, grade_name }
import ./load_history { History }
import ./load_places { ByPlace }
import ./load_sales { SaleHeader }
import ./load_sheets { LoadSheets }
import ./rounding { RoundingLine, rounding_between }
import ./sheet_parts { Weights }
import ./totals_parts { Results }
import ./units { kg, rupiah }

pub view Report(load: Load, breakdown: Breakdown, history: [Entry], families: [Family]) {
  live rounding = rounding_between(load.sales)

  <div id="totals"><Results totals={totals_of(load.sales)}/></div>
  if not load.unsold.is_empty() {
    <div id="unsold" class="card stack">
      <hgroup>
        <h2>{translate("Unsold")}</h2>
        <p>
          {translate(
            "This is in no sale yet. It isn't lost, and counts toward no money or percentage."
          )}
        </p>
      </hgroup>
      <Weights weights={load.unsold}/>
    </div>
  }
  <hgroup>
    <h2>{translate("Where it went")}</h2>
    <p>
      {translate(
        "A shortage counts as downgraded as far as a cheaper grade of the same family has a surplus. The rest is lost."
      )}
    </p>
  </hgroup>
  for sale in load.sales {
    if load.sales.size == 1 {
      <FamilyReports sale={sale} families={families}/>
    } else {
      <section id="sale-{sale.number}" class="stack">
        <SaleHeader load={load} sale={sale} families={families}/>
        <Results totals={sale.totals()}/>
        <FamilyReports sale={sale} families={families}/>
      </section>
    }
  }
  if @rounding != 0 {
    <dl class="tally card"><RoundingLine amount={@rounding}/></dl>
  }
  <h2>{translate("Grade by grade")}</h2>
  <GradeTable sales={load.sales} families={families}/>
  <ByPlace breakdown={breakdown}/>
  <div class="columns">
    <LoadSheets load={load}/>
    <History entries={history} families={families}/>
  </div>
}

view FamilyReports(sale: Sale, families: [Family]) {
  live comparison = compare(sale.lines)

  <div class="cards">
    for family in families { <FamilyReport family={family} comparison={@comparison}/> }
  </div>
}

data GradeRow { grade: Text, outcome: Outcome }

GradeRow is fields.Fields

view GradeTable(sales: [Sale], families: [Family]) {
  live rows = sales
    .flat_map(sale => compare(sale.lines).outcomes)
    .sorted_by(it => (it.line.family_id, it.line.rank()))
    .map(outcome => GradeRow { grade: grade_name(families, outcome.line.grade_id), outcome })
  live columns = [
    column("grade", translate("Grade"), cell_class: "wrap"),
    column("outcome.line.price", translate("Price per kg")),
    column("outcome.line.weighed_in", translate("Weighed in")),
    column("outcome.line.weighed_out", translate("Weighed out")),
    column("outcome.in_grade", translate("Sold in grade")),
    column("outcome.downgraded", translate("Downgraded")),
    column("outcome.lost", translate("Lost")),
  ]
  live table =
    data_table.table(@rows, row => "{row.outcome.line.grade_id}", @columns, is_paged: false)

  <data_table.Table
    table={@table}
    label={translate("Grade by grade")}
    cards={false}
    class="pin-first fitted"
    cell={GradeCell}
  />
}

view GradeCell(row: GradeRow, field: Text) {
  Outcome { line, in_grade, downgraded, lost, .. } = row.outcome

  match field {
    "grade" => "{row.grade}"
    "outcome.line.price" => "{rupiah(line.price)}"
    "outcome.line.weighed_in" => <Grams grams={line.weighed_in}/>
    "outcome.line.weighed_out" => <Grams grams={line.weighed_out}/>
    "outcome.in_grade" => <Grams grams={in_grade}/>
    "outcome.downgraded" => <Grams grams={downgraded}/>
    else => <Grams grams={lost}/>
  }
}

view Grams(grams: Int) {
  if grams == 0 { <span class="muted">"–"</span> } else { "{kg(grams)}" }
}
