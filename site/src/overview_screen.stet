// The first screen.
import messages { translate }
import widgets/tabs
import ../../src/account
import ../../src/materials
import ../../src/results { Period }
import ../../src/to_do
import ./layout { Shell }
import ./materials_screen { NoMaterials }
import ./parts { Heading }
import ./period_report { PeriodReport }
import ./sheets_screen { HandInLink }
import ./to_do_list { ToDoList }
import ./unsold_list { UnsoldList }

view OverviewScreen(edit period: Period = :last_90_days) at "/" in Shell {
  live me = await Server.account.me()
  live waiting = await Server.to_do.mine()
  live report = await Server.results.over(@period)
  live unsold = await Server.results.unsold()
  live families = await Server.materials.list()

  <Heading
    title={translate("Overview")}
    detail={translate("What became of the weight that we collected.")}
  >
    if not @families.is_empty() { <HandInLink/> }
  </Heading>
  <ToDoList to_do={@waiting} is_coordinator={@me.role is :coordinator}/>
  if @families.is_empty() {
    <NoMaterials may_edit={@me.role is :coordinator}/>
  } else {
    <UnsoldList unsold={@unsold} families={@families}/>
    <tabs.Tabs
      id="period"
      aria-label={translate("Period")}
      items={Period.all}
      selected={@period}
      on.select={@period = value}
    >
      view label(choice) { {period_name(choice)} }
    </tabs.Tabs>
    <tabs.Panel id="period" class="stack">
      <PeriodReport report={@report} families={@families}/>
    </tabs.Panel>
  }
}

fn period_name(period: Period) -> Text {
  match period {
    :last_90_days => translate("Last 90 days")
    :this_year => translate("This year")
    :last_year => translate("Last year")
    :all_time => translate("All time")
  }
}
