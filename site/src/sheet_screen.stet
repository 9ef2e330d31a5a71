// One sheet, with whatever its reader may do to it.
import calls
import icons { Icon }
import messages { translate }
import router
import widgets/dialog
import ../../src/sheet_entry
import ../../src/sheets { Sheet }
import ./layout { Shell }
import ./parts { Heading }
import ./sheet_parts { SheetWeights, StageBadge, byline, sheet_title }

view SheetScreen(id: Int) at "/sheets/{id}" in Shell {
  live opened = await Server.sheets.one(id)
  live sheet = @opened.sheet

  <Heading title={sheet_title(id)} detail={byline(@sheet)}>
    if @opened.may_change { <OwnButtons sheet={@sheet}/> }
  </Heading>
  <article class="card stack slip">
    <div class="row"><StageBadge sheet={@sheet}/></div>
    <SheetWeights sheet={@sheet}/>
  </article>
}

view OwnButtons(sheet: Sheet) {
  live decision = calls.deciding_on(sheet)

  <button
    class="ghost"
    on.click={
      if await dialog.confirm(
        translate("Withdraw this sheet?"),
        accept: translate("Withdraw it"),
        is_destructive: true,
      ) {
        await Server.sheet_entry.withdraw(@decision.seen)
        router.replace("/sheets")
      }
    }
  >
    {translate("Withdraw")}
  </button>
  <a class="button" href="/sheets/{sheet.id}/edit">
    <Icon name={icons.pencil}/>{translate("Change")}
  </a>
}
