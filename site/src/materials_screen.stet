// The price list.
import messages { translate }
import ../../src/materials
import ./layout { Shell }
import ./parts { Heading }

view MaterialsScreen() at "/materials" in Shell {
  live families = await Server.materials.list()

  <Heading
    title={translate("Price list")}
    detail={translate("Material can only be downgraded to a cheaper grade of the same family.")}
  />
  if @families.is_empty() {
    <p class="empty">{translate("There are no materials yet.")}</p>
  }
  for family in @families { <h2>{family.name}</h2> }
}
