// The sheets in a load.
import calls
import icons { Icon }
import messages { translate }
import ../../src/bundling
import ../../src/loads { Load }
import ../../src/sheets { Sheet }
import ./sheet_parts { byline, sheet_title }
import ./units { kg }

table Say               | text: Literal? {
  take_out(sheet: Text) | `Take out {sheet}`
  others(count: Int)    | `{count, plural, one {# sheet is} other {# sheets are}} from other volunteers.`
}

Say is translated

pub view LoadSheets(load: Load) {
  live may_change = load.may_manage and load.stage.is_open
  live unseen = load.sheet_count - load.sheets.size

  <section id="sheets">
    <header>
      <h2>{translate("Sheets in this load")}</h2>
      if @may_change {
        <a class="button ghost small" href="/loads/{load.id}/add">
          <Icon name={icons.plus}/>{translate("Add sheets")}
        </a>
      }
    </header>
    if load.sheet_count == 0 {
      <p class="empty">{translate("This load has no sheets.")}</p>
    }
    <ul class="list">
      for sheet in load.sheets { <SheetRow sheet={sheet} may_take_out={@may_change}/> }
    </ul>
    if @unseen > 0 { <p class="muted">{say(:others(@unseen))}</p> }
  </section>
}

view SheetRow(sheet: Sheet, may_take_out: Bool) {
  live decision = calls.deciding_on(sheet)

  <li>
    <div>
      <a href="/sheets/{sheet.id}">{sheet_title(sheet.id)}</a><small>{byline(sheet)}</small>
    </div>
    <span class="number">{kg(sheet.grams)}</span>
    if may_take_out {
      <button
        class="ghost small"
        aria-label={say(:take_out(sheet_title(sheet.id)))}
        on.click={await Server.bundling.take_out(@decision.seen)}
      >
        {translate("Take out")}
      </button>
    }
  </li>
}
