// A coordinator accepts each sheet, or sends it back to its volunteer.
import calls { Seen }
import server/backend { Staff, User }
import ../share/values { Reason }
import ./access
import ./sheets { Sheet }
import ./state { State, Status }

// The sheets that are waiting for this user to check them, oldest first.
export query queue(user: User, db: State) -> List<Sheet> {
  access.sheets_to_check(db, access.member(user)).map(found => sheets.shown(db, found))
}

export mutation accept(staff: Staff, edit db: State, seen: Seen<Sheet>) {
  decide(edit db, staff, seen, :accepted)
}

export mutation send_back(staff: Staff, edit db: State, seen: Seen<Sheet>, reason: Reason) {
  decide(edit db, staff, seen, :sent_back(reason))
}

fn decide(edit db: State, staff: Staff, seen: Seen<Sheet>, status: Status) {
  found = access.sheet(db, access.coordinator(staff), seen.value.id)
  seen.check_unchanged(sheets.shown(db, found))
  found.save(edit db, state.Sheet { ..found.sheet, status, checked_by: staff.id })
}
