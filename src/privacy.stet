// Proves that asking about someone else's sheet tells a volunteer nothing. Nothing calls this code.
// privacy.tests covers the replies that list sheets or add them up.
import calls { Edit, Seen }
import server/backend { User }
import ./sheet_entry { SheetForm }
import ./sheets { Sheet }
import ./state { State }

// Each call by which a volunteer can name a sheet. Add a case for a new one.
pub type Call = open(Int) | open_form(Int) | update(Int, Edit<SheetForm>) | withdraw(Seen<Sheet>)

// Whatever is on the sheet, and whatever has become of it, they're refused just as if it didn't
// exist.
pub fn hidden_sheet_seems_missing(
  edit db: State,
  user: User,
  now: Moment,
  call: Call,
) -> ProofOnly<Bool> fails nothing {
  claim result

  id = match call {
    :open(asked) | :open_form(asked) | :update(asked, _) => asked
    :withdraw(seen) => seen.value.id
  }

  // This doesn't ask access.stet, or a mistake there would change the rule along with the code.
  if user.role >= 5 or db.sheets.get(id)?.owner == user.id { return proof_only(true) }
  with_it = refusal(() => send(copy db, user, now, call))
  db.sheets.remove(id)
  without_it = refusal(() => send(copy db, user, now, call))
  proof_only(with_it is not none and identical(with_it, without_it))
}

fn refusal<E>(attempt: fn() fails E) -> E? {
  attempt() catch failure { return failure }
  none
}

fn send(take db: State, user: User, now: Moment, call: Call) {
  match call {
    :open(id) => _ = sheets.one(user, db, id)
    :open_form(id) => _ = sheet_entry.saved_form(user, db, id)
    // allow(lost-edit): this is a dry run, and only its refusal matters.
    :update(id, change) => _ = sheet_entry.update(user, edit db, now, id, change)
    :withdraw(seen) => sheet_entry.withdraw(user, edit db, seen)
  }
}
