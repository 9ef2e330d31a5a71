// The screens where a coordinator picks the sheets for a load.
import calls
import editing { Draft }
import messages { translate }
import router
import text_search
import extra/data_table
import widgets/combobox { Combobox }
import ../../share/values { Name }
import ../../src/bundling
import ../../src/loads { Buyer, Details }
import ../../src/sheets { Sheet }
import ./layout { Shell }
import ./loads_screen { load_title }
import ./parts { Field, Heading }
import ./sheet_parts { SheetCell, sheet_columns, sheet_title }
import ./units { kg, today }

view NewLoadScreen() at "/loads/new" in Shell {
  live ready = await Server.bundling.ready()
  live table = data_table.table(
    @ready,
    sheet => "{sheet.id}",
    sheet_columns(),
    is_paged: false,
    selectable: true,
  )
  live decision = calls.deciding_on(@table.selected_rows())
  var opened_on = today()
  var draft = Draft<Details>.blank().preset((edit new) => new.sent_on.set(@opened_on))

  <Heading
    title={translate("Bundle a load")}
    detail={translate("Once a sheet is bundled, its volunteer can't change it.")}
  />
  <form
    edits={edit @draft}
    key={1}
    on.submit={
      id = await Server.bundling.bundle(@decision.seen, form)
      form.reset()
      router.push("/loads/{id}")
    }
  >
    <div class="columns"><LoadFields details={edit @draft}/></div>
    <SheetPicker table={@table} submit={translate("Bundle")}/>
  </form>
}

view AddSheetsScreen(id: Int) at "/loads/{id}/add" in Shell {
  live ready = await Server.bundling.ready()
  live table = data_table.table(
    @ready,
    sheet => "{sheet.id}",
    sheet_columns(),
    is_paged: false,
    selectable: true,
  )
  live decision = calls.deciding_on(@table.selected_rows())

  <Heading title={translate("Add sheets")} detail={load_title(id)}/>
  <form
    on.submit={
      await Server.bundling.add_sheets(id, @decision.seen)
      router.push("/loads/{id}")
    }
  >
    <SheetPicker table={@table} submit={translate("Add")}/>
  </form>
}

pub view LoadFields(edit details: Draft<Details>) {
  <BuyerField buyer={edit @details.buyer}/>
  <Field label={translate("Sent on")} type="date" value={edit @details.sent_on} required/>
  <Field label={translate("Note")} value={edit @details.note}/>
}

pub view BuyerField(edit buyer: Draft<Name>) {
  live earlier = Server.loads.buyers()
  live typed = @buyer.text()

  <div>
    <label>
      {translate("Buyer")}
      <Combobox
        text={@typed}
        options={buyers_like(@typed, @earlier else [])}
        no_options=""
        required
        form-part={edit @buyer}
        on.input={editing.enter(edit @buyer, value)}
        on.pick={editing.enter(edit @buyer, value)}
      >
        view row(name) { {name} }
      </Combobox>
    </label>
  </div>
}

// Offering earlier buyers keeps each one's sales under the same name.
fn buyers_like(typed: Str, earlier: [Buyer]) -> List<Text> {
  earlier.map(buyer => copy buyer.name).filter(name => text_search.contains(name, typed))
}

view SheetPicker(table: data_table.table<Sheet>, submit: Str) {
  live chosen = table.selected_rows()

  <data_table.Table
    table={table}
    label={translate("Sheets")}
    empty={translate("No accepted sheets are waiting for a load.")}
    style.max-height="70vh"
  >
    view cell(sheet, field) {
      // A link would lead away from the form.
      if field == "title" {
        {sheet_title(sheet.id)}
      } else {
        <SheetCell sheet={sheet} field={field}/>
      }
    }
  </data_table.Table>
  <footer class="save-bar">
    <p>{translate("Sheets")}<output>"{@chosen.size}"</output></p>
    <p>{translate("Total")}<output>{kg(@chosen.sum(sheet => sheet.grams))}</output></p>
    <button class="primary">{submit}</button>
  </footer>
}
