// The price list: the families of materials, and the grades in each.
import server/backend { User }
import ./access
import ./state { State }

pub data Family { key id: Int, name: Text }

export query list(user: User, db: State) -> List<Family> {
  access.families(db, access.member(user)).map((id, family) => Family { id, name: family.name })
}
