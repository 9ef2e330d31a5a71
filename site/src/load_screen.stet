// One load.
import calls
import editing { Draft }
import icons { Icon }
import locale
import messages { translate }
import router
import widgets/dialog
import widgets/menus { Menu, MenuItem, MenuLink }
import ../../src/bundling
import ../../src/loads { Entry, Load }
import ../../src/materials { Family }
import ../../src/places { Breakdown }
import ../../src/weighing
import ./bundling_screens { LoadFields }
import ./layout { Shell }
import ./load_history { History }
import ./load_places { ByPlace }
import ./load_report { Report }
import ./load_sales { ReopenedSales }
import ./load_sharing { ShareButtons }
import ./load_sheets { LoadSheets }
import ./loads_screen { load_title, weighing_address }
import ./parts { FormButtons, FormDialog, Heading }
import ./sheet_parts { Weights }

view LoadScreen(id: Int) at "/loads/{id}" in Shell {
  live load = await Server.loads.one(id)
  live history = await Server.loads.history(id)
  live breakdown = await Server.places.in_load(id)
  live families = await Server.materials.list()
  live details = @load.details

  <Heading
    title={load_title(id)}
    detail="{@load.buyers.join(", ")} · {locale.date(@details.sent_on, :long)}"
  >
    if @load.may_manage and @load.stage.is_open and @load.sheet_count > 0 {
      <a class="button primary" href={weighing_address(id, @load.stage)}>
        <Icon name={icons.scale}/>{translate("Enter the buyer's weights")}
      </a>
    }
    if @load.may_manage and not @load.unsold.is_empty() {
      <a class="button primary" href="/loads/{id}/sell">
        <Icon name={icons.plus}/>{translate("Add a sale")}
      </a>
    }
    if @load.stage is :weighed { <ShareButtons load={@load} families={@families}/> }
    if @load.may_manage { <LoadMenu load={@load}/> }
  </Heading>
  if not @details.note.is_blank() { <blockquote>{@details.note}</blockquote> }
  if @load.stage is :weighed {
    <Report load={@load} breakdown={@breakdown} history={@history} families={@families}/>
  } else {
    <OpenLoad load={@load} breakdown={@breakdown} history={@history} families={@families}/>
  }
}

view OpenLoad(load: Load, breakdown: Breakdown, history: [Entry], families: [Family]) {
  <p class="alert warning">{translate("This load is waiting for the buyer's weights.")}</p>
  <div class="columns">
    <section>
      <h2>{translate("Weighed in")}</h2>
      <Weights weights={load.collected}/>
    </section>
    <LoadSheets load={load}/>
    if load.sales.size > 1 { <ReopenedSales load={load} families={families}/> }
    if not history.is_empty() { <History entries={history} families={families}/> }
  </div>
  <ByPlace breakdown={breakdown}/>
}

view LoadMenu(load: Load) {
  live decision = calls.deciding_on(load)
  var is_editing = false

  action unbundle() {
    skip if running

    is_sure = await dialog.confirm(
      translate("Unbundle this load?"),
      detail: translate("The load is deleted. Its sheets stay accepted, and can be changed again."),
      accept: translate("Unbundle it"),
      is_destructive: true,
    )
    if not is_sure { return }
    await Server.bundling.unbundle(@decision.seen)
    router.replace("/loads")
  }

  <Menu class="icon" aria-label={translate("More")}>
    view label() { <Icon name={icons.ellipsis}/> }
    <MenuItem on.click={@is_editing = true}>{translate("Edit the details")}</MenuItem>
    match load.stage {
      :unweighed => <MenuItem on.click={unbundle()}>{translate("Unbundle")}</MenuItem>
      :weighed => {
        if load.sales.size == 1 {
          <MenuLink href="/loads/{load.id}/weigh">
            {translate("Correct the buyer's weights")}
          </MenuLink>
        }

        // A buyer may still find a family that nobody collected.
        if load.unsold.is_empty() {
          <MenuLink href="/loads/{load.id}/sell">{translate("Add a sale")}</MenuLink>
        }
        <MenuItem on.click={await Server.weighing.reopen(@decision.seen)}>
          {translate("Reopen to change its sheets")}
        </MenuItem>
      }
      :reopened => {}
    }
  </Menu>
  if @is_editing {
    <FormDialog title={translate("Edit the details")} on.close={@is_editing = false}>
      <DetailsEditor load={load} on.close={@is_editing = false}/>
    </FormDialog>
  }
}

view DetailsEditor(load: Load, on.close) {
  var draft = Draft.of(load.details)

  <form
    edits={edit @draft}
    key={load.id}
    on.submit={
      await Server.bundling.update(load.id, form)
      on.close()
    }
  >
    <LoadFields details={edit @draft}/>
    <FormButtons submit={translate("Save")} on.cancel={on.close()}/>
  </form>
}
