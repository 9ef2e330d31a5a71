// The list of loads.
import fields
import icons { Icon }
import locale
import messages { translate }
import extra/data_table { DataTable, Query, column }
import widgets/menus { CheckboxItem, Menu }
import ../../share/sales { LoadStage }
import ../../src/account
import ../../src/loads { Buyer, Summary }
import ./layout { Shell }
import ./parts { Heading }
import ./units { kg, money }

table Say         | text: Literal? {
  title(id: Text) | `Load {id}`
}

Say is translated

pub fn load_title(id: Int) -> Text { say(:title("{id}")) }

// Where an open load gets the buyer's weights.
pub fn weighing_address(id: Int, stage: LoadStage) -> Href {
  if stage is :reopened { "/loads/{id}/weigh" } else { "/loads/{id}/sell" }
}

// A table can't search or sort by a list, so `buyers` has them all in one text.
data LoadRow { load: Summary, buyers: Text }

LoadRow is fields.Fields

view LoadsScreen() at "/loads" in Shell {
  live me = await Server.account.me()
  live summaries = await Server.loads.list()
  live buyers = await Server.loads.buyers()
  var query = Query {}
  live chosen = @query.filter_values("buyers")
  live their_loads =
    Set.of(@buyers.filter(buyer => @chosen.has(buyer.name_key)).flat_map(buyer => buyer.load_ids))
  live rows = @summaries.reversed()
    .filter(load => @chosen.is_empty() or @their_loads.has(load.id))
    .map(load => LoadRow { load, buyers: load.buyers.join(", ") })
  live columns = [
    column("title", translate("Load"), has_data: false),
    column("load.sent_on", translate("Sent on")),
    column("buyers", translate("Buyer"), cell_class: "wrap"),
    column("load.grams", translate("Weighed in")),
    column("load.totals.downgraded", translate("Downgraded")),
    column("load.totals.lost", translate("Lost")),
    column("load.totals.paid", translate("Sold for")),
  ]
  live table = data_table.table(
    @rows,
    row => "{row.load.id}",
    @columns,
    @query,
    default_sort: "-load.sent_on",
    own_filters: ["buyers"],
    on.query: @query = value,
  )

  <Heading
    title={translate("Loads")}
    detail={translate("Each load is a bundle of sheets that's sold to one buyer or several.")}
  >
    if @me.role is :coordinator {
      <a class="button primary" href="/loads/new">
        <Icon name={icons.plus}/>{translate("Bundle a load")}
      </a>
    }
  </Heading>
  <DataTable
    table={@table}
    label={translate("Loads")}
    empty={translate("No loads have been bundled yet.")}
    cell={LoadCell}
  >
    view filters() {
      <BuyerFilter
        buyers={@buyers}
        chosen={@chosen}
        on.toggle={@table.show(@query.with_filter("buyers", value, not @chosen.has(value)))}
      />
    }
  </DataTable>
}

// The table's own filter would take all of a load's buyers for one.
view BuyerFilter(buyers: [Buyer], chosen: [Text], on.toggle: Text) {
  // A buyer who's ticked stays a choice, even if their last load is changed to someone else's.
  var ticked = Map<Text, Buyer>()
  live gone = @ticked.values()
    .filter(it => chosen.has(it.name_key) and buyers.all(buyer => buyer.name_key != it.name_key))

  <Menu aria-label={translate("Filter by buyer")}>
    view label() {
      <Icon name={icons.list_filter}/>{translate("Buyer")}
      if not chosen.is_empty() { <span class="badge">"{chosen.size}"</span> }
    }
    for buyer in in_order(buyers + @gone) {
      <CheckboxItem
        checked={chosen.has(buyer.name_key)}
        on.click={
          @ticked[buyer.name_key] = Buyer { ..buyer, load_ids: [] }
          on.toggle(buyer.name_key)
        }
      >
        "{buyer.name} ({buyer.load_ids.size})"
      </CheckboxItem>
    }
  </Menu>
}

fn in_order(take buyers: List<Buyer>) -> List<Buyer> {
  locale.sort_by(edit buyers, buyer => copy buyer.name)
  buyers
}

view LoadCell(row: LoadRow, field: Text) {
  load = row.load

  match field {
    "title" => <a class="row-link" href="/loads/{load.id}">{load_title(load.id)}</a>
    "load.sent_on" => "{locale.date(load.sent_on)}"
    "buyers" => "{row.buyers}"
    "load.grams" => "{kg(load.grams)}"
    "load.totals.downgraded" => "{load.totals.map(it => kg(it.downgraded)) else "–"}"
    "load.totals.lost" => "{load.totals.map(it => kg(it.lost)) else "–"}"
    else => if load.totals is some(totals) {
      "{money(totals.paid)} "
      if load.unsold_grams > 0 {
        <div><span class="badge warning">{translate("Partly sold")}</span></div>
      }
    } else {
      <span class="badge warning">{translate("Not weighed yet")}</span>
    }
  }
}
