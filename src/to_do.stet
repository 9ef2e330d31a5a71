// What's waiting for each person.
import server/backend { User }
import ./access
import ./loads { Summary }
import ./sheets { Sheet }
import ./state { State }

// `sent_back` has the member's own sheets. The other lists are empty unless they're a coordinator.
pub data ToDo {
  sent_back: List<Sheet>,
  to_check: List<Sheet>,
  to_bundle: List<Sheet>,
  to_weigh: List<Summary>,
  to_sell: List<Summary>,
}

export query mine(user: User, db: State) -> ToDo {
  member = access.member(user)
  sent_back = access.own_sheets(db, member).filter(found => found.sheet.status is :sent_back(_))
  ToDo {
    sent_back: sent_back.map(found => sheets.shown(db, found)),
    to_check: access.sheets_to_check(db, member).map(found => sheets.shown(db, found)),
    to_bundle: access.sheets_to_bundle(db, member).map(found => sheets.shown(db, found)),
    to_weigh: access.loads_to_weigh(db, member)
      .map((id, load) => loads.summary(db, member, id, load)),
    to_sell: access.loads_to_sell(db, member)
      .map((id, load) => loads.summary(db, member, id, load))
      .filter(it => it.unsold_grams > 0),
  }
}
