// Who may see and do what. An export that's only for coordinators takes `Staff`. Every other one
// gets its rows from these functions, and doesn't test the user itself.
import calls
import server/backend { User }
import ./roles
import ./state { Family, Grade, State }

// Someone who has been let in. Only this module can make one, so a query can't skip the check.
pub check Member { pub readonly id: Text, pub readonly is_coordinator: Bool }

pub fn member(user: User) -> Member {
  claim succeeds == (user.role >= 1)
  claim if succeeds {
    result.id == user.id and result.is_coordinator == (user.role >= 5)
  }

  if not roles.is_member(user.role) {
    fail calls.forbidden("You've joined. Now ask a coordinator to let you in.")
  }

  Member { id: user.id, is_coordinator: roles.is_coordinator(user.role) }
}

// ## The price list
// Every member may read all of it.

pub fn families(db: State, _member: Member) -> Map<Int, Family> { db.families.all().to_map() }
pub fn grades(db: State, _member: Member) -> Map<Int, Grade> { db.grades.all().to_map() }
