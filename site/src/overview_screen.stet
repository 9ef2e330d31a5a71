// The first screen.
import messages { translate }
import ../../src/account
import ../../src/materials
import ../../src/to_do
import ./layout { Shell }
import ./materials_screen { NoMaterials }
import ./parts { Heading }
import ./sheets_screen { HandInLink }
import ./to_do_list { ToDoList }

view OverviewScreen() at "/" in Shell {
  live me = await Server.account.me()
  live waiting = await Server.to_do.mine()
  live families = await Server.materials.list()

  <Heading
    title={translate("Overview")}
    detail={translate("What became of the weight that we collected.")}
  >
    if not @families.is_empty() { <HandInLink/> }
  </Heading>
  <ToDoList to_do={@waiting} is_coordinator={@me.role is :coordinator}/>
  if @families.is_empty() { <NoMaterials may_edit={@me.role is :coordinator}/> }
}
