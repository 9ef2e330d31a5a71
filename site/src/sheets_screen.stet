// The list of sheets. A volunteer gets their own, and a coordinator gets everyone's.
import icons { Icon }
import messages { translate }
import extra/data_table { DataTable, FilterOption, Query, column }
import ../../src/account
import ../../src/sheets { Stage }
import ../../src/to_do
import ./checking_parts { CheckingQueue }
import ./layout { Shell }
import ./parts { Heading }
import ./sheet_parts { SheetCell, sheet_columns, stage_name }

view SheetsScreen(
  edit search: Text = "",
  edit filter: Text = "",
  edit sort: Text = "",
  edit page: Int = 1,
  edit page_size: Int = 25,
) at "/sheets" in Shell {
  live me = await Server.account.me()
  live waiting = await Server.to_do.mine()
  live found = await Server.sheets.list(Query {
    search: @search,
    filter: @filter,
    sort: @sort,
    page: @page,
    page_size: @page_size,
  })

  live query = Query {
    search: @search,
    filter: @filter,
    sort: @sort,
    page: @page,
    page_size: @page_size,
  }

  live stages = Stage.all.map(stage => FilterOption { value: stage.name, label: stage_name(stage) })
  live columns = sheet_columns()
    + [column("stage", translate("Status"), options: @stages, cell_class: "card-top")]
  live table = data_table.table(
    @found.rows,
    sheet => "{sheet.id}",
    @columns,
    @query,
    server_total: @found.total,
    is_loading: @found.query != @query,
    on.query: (@search, @filter, @sort, @page, @page_size) = value.parts(),
  )

  <Heading
    title={translate("Sheets")}
    detail={
      if @me.role is :coordinator {
        translate("What each volunteer has weighed in.")
      } else {
        translate("You can change a sheet of yours until it's bundled into a load.")
      }
    }
  >
    <HandInLink/>
  </Heading>
  if not @waiting.to_check.is_empty() {
    <h2>{translate("Waiting to be checked")}</h2>
    <CheckingQueue queue={@waiting.to_check}/>
    <h2>{translate("All sheets")}</h2>
  }
  <DataTable
    table={@table}
    label={translate("Sheets")}
    empty={translate("No sheets have been handed in yet.")}
    cell={SheetCell}
  />
}

pub view HandInLink() {
  <a class="button primary" href="/sheets/new">
    <Icon name={icons.plus}/>{translate("Hand in a sheet")}
  </a>
}
