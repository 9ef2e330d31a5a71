// The results of a period: in all, load by load, and buyer by buyer.
import icons { Icon }
import locale
import messages { translate }
import extra/data_table { column }
import ../../src/materials { Family }
import ../../src/results { BuyerResult, LoadResult, Report }
import ./family_report { Differences }
import ./loads_screen { load_title }
import ./rounding { TableLines, table_lines }
import ./totals_parts { Results }
import ./units { kg, money, share }

table Say | text: Literal? {
  load(load: Text, buyer: Text, downgraded: Text, lost: Text) | `{load}, {buyer}: {downgraded} downgraded, {lost} lost`
}

Say is translated

pub view PeriodReport(report: Report, families: [Family]) {
  if report.loads.is_empty() {
    <div class="empty">
      <Icon name={icons.scale}/>
      <p>{translate("No sale is dated in this period.")}</p>
    </div>
    return
  }
  <Results totals={report.totals}/>
  <div class="cards">
    <Trend loads={report.loads}/>
    <div class="card stack">
      <h2>{translate("What cost us most")}</h2>
      if report.totals.downgraded == 0 and report.totals.lost == 0 {
        <p class="muted">{translate("Nothing was downgraded or lost.")}</p>
      } else if report.costliest.is_empty() {
        <p class="muted">{translate("All that was lost was priced at Rp0.")}</p>
      }
      <Differences moves={report.costliest} families={families}/>
    </div>
  </div>
  <Buyers buyers={report.buyers}/>
}

const most_bars = 8

view Trend(loads: [LoadResult]) {
  live newest = loads[max(0, loads.size - most_bars)..].map(load => copy load)
  live tallest = max(
    1,
    @newest.map(load => parts_per_million(load.totals.downgraded + load.totals.lost, load)).max()
      else 0,
  )

  <div class="card stack">
    <hgroup>
      <h2>{translate("The latest loads")}</h2>
      <p>{translate("How much of each was downgraded or lost.")}</p>
    </hgroup>
    <div class="trend">
      for load in @newest { <Bar load={load} tallest={@tallest}/> }
    </div>
  </div>
}

// A load's only sale in a period may be of a family that nobody collected.
fn parts_per_million(grams: Int, load: LoadResult) -> Int {
  if load.totals.weighed_in == 0 { return 0 }
  grams * 1_000_000 / load.totals.weighed_in
}

const bar_height = 140

view Bar(load: LoadResult, tallest: Int) {
  live totals = load.totals
  live whole = @totals.weighed_in
  live label = say(
    :load(
      load_title(load.id),
      load.buyers.join(", "),
      share(@totals.downgraded, @whole),
      share(@totals.lost, @whole),
    )
  )

  <a href="/loads/{load.id}" aria-label={@label} data-tip={@label}>
    <b>{share(@totals.downgraded + @totals.lost, @whole)}</b>
    <span
      class="downgraded"
      style.height="{parts_per_million(@totals.downgraded, load) * bar_height / tallest}px"
    ></span>
    <span
      class="lost"
      style.height="{parts_per_million(@totals.lost, load) * bar_height / tallest}px"
    ></span>
    <small>{locale.date(load.sold_on, :month_and_day)}</small>
  </a>
}

view Buyers(buyers: List<BuyerResult>) {
  live columns = [
    column("record.buyer", translate("Buyer"), cell_class: "wrap"),
    column("record.load_count", translate("Loads")),
    column("record.totals.weighed_in", translate("Weighed in")),
    column("downgraded", translate("Downgraded"), numeric: true, has_data: false),
    column("lost", translate("Lost"), numeric: true, has_data: false),
    column("record.totals.paid", translate("Sold for")),
    column("kept", translate("Of its worth"), numeric: true, has_data: false),
  ]
  live lines = table_lines(buyers, buyer => buyer.totals.paid)
  live table = data_table.table(@lines, it => copy it.id, @columns, is_paged: false)

  <data_table.Table table={@table} label={translate("Buyers")} class="fitted">
    view body() {
      <TableLines table={@table} record_cell={BuyerCell} under="record.totals.paid"/>
    }
  </data_table.Table>
}

view BuyerCell(result: BuyerResult, field: Text) {
  totals = result.totals

  match field {
    "record.buyer" => "{result.buyer}"
    "record.load_count" => "{result.load_count}"
    "record.totals.weighed_in" => "{kg(totals.weighed_in)}"
    "downgraded" => "{share(totals.downgraded, totals.weighed_in)}"
    "lost" => "{share(totals.lost, totals.weighed_in)}"
    "record.totals.paid" => "{money(totals.paid)}"
    else => "{share(totals.paid, totals.worth)}"
  }
}
