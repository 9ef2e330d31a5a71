// The list of loads.
import icons { Icon }
import locale
import messages { translate }
import extra/data_table { DataTable, column }
import ../../src/account
import ../../src/loads { Summary }
import ./layout { Shell }
import ./parts { Heading }
import ./units { kg, money }

table Say         | text: Literal? {
  title(id: Text) | `Load {id}`
}

Say is translated

pub fn load_title(id: Int) -> Text { say(:title("{id}")) }

view LoadsScreen() at "/loads" in Shell {
  live me = await Server.account.me()
  live summaries = await Server.loads.list()
  live columns = [
    column("title", translate("Load"), has_data: false),
    column("sent_on", translate("Sent on")),
    column("buyer", translate("Buyer"), filter: true),
    column("grams", translate("Weighed in")),
    column("totals.downgraded", translate("Downgraded")),
    column("totals.lost", translate("Lost")),
    column("totals.paid", translate("Sold for")),
  ]
  live table =
    data_table.table(@summaries.reversed(), load => "{load.id}", @columns, default_sort: "-sent_on")

  <Heading
    title={translate("Loads")}
    detail={translate("Each load is a bundle of sheets that went to one buyer.")}
  >
    if @me.role is :coordinator {
      <a class="button primary" href="/loads/new">
        <Icon name={icons.plus}/>{translate("Bundle a load")}
      </a>
    }
  </Heading>
  <DataTable
    table={@table}
    label={translate("Loads")}
    empty={translate("No loads have been bundled yet.")}
    cell={LoadCell}
  />
}

view LoadCell(load: Summary, field: Text) {
  match field {
    "title" => <a class="row-link" href="/loads/{load.id}">{load_title(load.id)}</a>
    "sent_on" => "{locale.date(load.sent_on)}"
    "buyer" => "{load.buyer}"
    "grams" => "{kg(load.grams)}"
    "totals.downgraded" => "{load.totals.map(it => kg(it.downgraded)) else "–"}"
    "totals.lost" => "{load.totals.map(it => kg(it.lost)) else "–"}"
    else => if load.totals is some(totals) {
      "{money(totals.paid)}"
    } else {
      <span class="badge warning">{translate("Not weighed yet")}</span>
    }
  }
}
