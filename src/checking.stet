// A coordinator accepts each sheet, or sends it back to its volunteer.
import calls { Seen }
import server/backend { Staff }
import server/private_rows { Private }
import ../share/values { Reason }
import ./access { FoundSheet }
import ./sheets { Sheet }
import ./state { State, Status }

export mutation accept(staff: Staff, edit db: State, seen: Seen<Sheet>) {
  decide(edit db, staff, seen, :accepted)
}

export mutation send_back(staff: Staff, edit db: State, seen: Seen<Sheet>, reason: Reason) {
  decide(edit db, staff, seen, :sent_back(reason))
}

fn decide(edit db: State, staff: Staff, seen: Seen<Sheet>, status: Status) {
  found = unbundled_sheet(db, staff, seen.value.id)
  seen.check_unchanged(sheets.shown(db, found))
  decided = state.Sheet { ..found.sheet, status, checked_by: staff.id }
  db.sheets.put(found.id, Private(found.volunteer_id, decided))
}

pub fn unbundled_sheet(db: State, staff: Staff, id: Int) -> FoundSheet {
  found = access.sheet(db, access.coordinator(staff), id)
  if found.sheet.status is :bundled(load_id) {
    fail calls.invalid(`Sheet {sheet} is already in load {load}.`)
      .with_value("sheet", "{id}")
      .with_value("load", "{load_id}")
  }

  found
}
