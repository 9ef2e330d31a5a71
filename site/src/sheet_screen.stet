// One sheet, with whatever its reader may do to it.
import calls
import icons { Icon }
import messages { translate }
import router
import widgets/dialog
import ../../src/sheet_entry
import ../../src/sheets { Sheet }
import ./checking_parts { CheckButtons }
import ./layout { Shell }
import ./loads_screen { load_title }
import ./parts { Heading }
import ./sheet_parts { SheetWeights, StageBadge, byline, sheet_title }

table Say                                | text: Literal? {
  accepted_by(name: Text)                | `Accepted by {name}`
  sent_back_by(name: Text, reason: Text) | `{name} wrote: {reason}`
}

Say is translated

view SheetScreen(id: Int) at "/sheets/{id}" in Shell {
  live opened = await Server.sheets.one(id)
  live sheet = @opened.sheet

  <Heading title={sheet_title(id)} detail={byline(@sheet)}>
    if @opened.may_change { <OwnButtons sheet={@sheet}/> }
  </Heading>
  <article class="card stack" style.max-width="36rem">
    <div class="row">
      <StageBadge sheet={@sheet}/>
      if @sheet.checked_by is some(name) and @sheet.reason is none {
        <span class="muted">{say(:accepted_by(name))}</span>
      }
    </div>
    if @sheet.checked_by is some(name) and @sheet.reason is some(reason) {
      <p class="alert danger">{say(:sent_back_by(name, reason))}</p>
    }
    <SheetWeights sheet={@sheet}/>
    if @sheet.load_id is some(load_id) {
      <p class="row muted">
        <Icon name={icons.lock}/>{translate("This sheet can't be changed now.")}
        <a class="end" href="/loads/{load_id}">{load_title(load_id)}</a>
      </p>
    }
    if @opened.may_check { <CheckButtons sheet={@sheet}/> }
  </article>
}

view OwnButtons(sheet: Sheet) {
  live decision = calls.deciding_on(sheet)

  <button
    class="ghost"
    on.click={
      if await dialog.confirm(
        translate("Withdraw this sheet?"),
        accept: translate("Withdraw it"),
        is_destructive: true,
      ) {
        await Server.sheet_entry.withdraw(@decision.seen)
        router.replace("/sheets")
      }
    }
  >
    {translate("Withdraw")}
  </button>
  <a class="button" href="/sheets/{sheet.id}/edit">
    <Icon name={icons.pencil}/>{translate("Change")}
  </a>
}
