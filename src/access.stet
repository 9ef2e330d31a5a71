// Who may see and do what. An export that's only for coordinators takes `Staff`. Every other one
// gets its rows from these functions, and doesn't test the user itself.
import calls
import server/backend { Staff, User }
import server/private_rows { Private }
import ./roles
import ./state { Family, Grade, Load, Sheet, State, Weight }

// Someone who has been let in. Only this module can make one, so a query can't skip the check.
pub check Member { pub readonly id: Text, pub readonly is_coordinator: Bool }

pub fn member(user: User) -> Member {
  claim succeeds == (user.role >= 1)
  claim if succeeds {
    result.id == user.id and result.is_coordinator == (user.role >= 5)
  }

  if not roles.is_member(user.role) {
    fail calls.forbidden("You've joined. Now ask a coordinator to let you in.")
  }

  Member { id: user.id, is_coordinator: roles.is_coordinator(user.role) }
}

pub fn coordinator(staff: Staff) -> Member { Member { id: staff.id, is_coordinator: true } }

// ## The price list
// Every member may read all of it.

pub fn families(db: State, _member: Member) -> Map<Int, Family> { db.families.all().to_map() }
pub fn grades(db: State, _member: Member) -> Map<Int, Grade> { db.grades.all().to_map() }

// ## Sheets
// A sheet is seen only by its volunteer and the coordinators.

pub data FoundSheet { id: Int, volunteer_id: Text, sheet: Sheet }

// Returns none if the member may not see this sheet.
pub fn read_sheet(member: Member, id: Int, row: Private<Sheet>) -> FoundSheet? {
  claim (result is not none) == (member.is_coordinator or row.owner == member.id)

  reader = private_rows.read_as(if member.is_coordinator { row.owner } else { member.id })
  FoundSheet { id, volunteer_id: row.owner, sheet: try row.read(reader) }
}

pub fn sheet(db: State, member: Member, id: Int) -> FoundSheet {
  if db.sheets.get(id) is some(row) and read_sheet(member, id, row) is some(found) { return found }
  fail calls.not_found("There's no such sheet. It may have been withdrawn.")
}

// Every sheet that the member may see, oldest first.
pub fn sheets(db: State, member: Member) -> List<FoundSheet> {
  if not member.is_coordinator { return own_sheets(db, member) }
  read_sheets(member, db.sheets.all().to_list())
}

pub fn own_sheets(db: State, member: Member) -> List<FoundSheet> {
  read_sheets(member, db.sheets.all_with_key(it => it.volunteer, member.id).to_list())
}

// Those of a load's sheets that the member may see.
pub fn sheets_in_load(db: State, member: Member, load_id: Int) -> List<FoundSheet> {
  read_sheets(member, state.rows_in_load(db.sheets, load_id))
}

pub fn sheets_to_check(db: State, member: Member) -> List<FoundSheet> {
  if not member.is_coordinator { return [] }
  sheets(db, member).filter(found => found.sheet.status is :handed_in)
}

pub fn sheets_to_bundle(db: State, member: Member) -> List<FoundSheet> {
  if not member.is_coordinator { return [] }
  sheets(db, member).filter(found => found.sheet.status is :accepted)
}

fn read_sheets(member: Member, rows: [(Int, Private<Sheet>)]) -> List<FoundSheet> {
  rows.filter_map(((id, row)) => read_sheet(member, id, row))
}

// Why the member may not change or withdraw this sheet, or none if they may. The page is told this
// too, so it offers only what the server would allow.
pub fn change_refusal(member: Member, found: FoundSheet) -> calls.CallError? {
  if found.volunteer_id != member.id {
    return calls.forbidden("Only the volunteer who handed in a sheet can change it.")
  }

  if found.sheet.status is :bundled(_) {
    return calls.forbidden("This sheet has been bundled into a load, so it can't be changed.")
  }

  none
}

pub fn sheet_to_change(db: State, member: Member, id: Int) -> FoundSheet {
  found = sheet(db, member, id)
  if change_refusal(member, found) is some(refusal) { fail refusal }
  found
}

// ## Loads
// Every member may see every load, so that the whole group can check the figures.

pub fn loads(db: State, _member: Member) -> Map<Int, Load> { db.loads.all().to_map() }

pub fn load(db: State, _member: Member, id: Int) -> Load {
  db.loads.get(id) else fail calls.not_found("There's no such load. It may have been unbundled.")
}

// The grams of each grade in a load. This adds up everyone's sheets, but shows none of them.
pub fn collected(db: State, _member: Member, load_id: Int) -> Map<Int, Size> {
  claim is_tally_of(result, state.weights_in(db.sheets, load_id))

  weights = state.rows_in_load(db.sheets, load_id).flat_map(((_, row)) => {
    bundled = row.read(private_rows.read_as(row.owner)) else panic("its owner can read it")
    bundled.collection.weights
  })

  prove identical(weights, state.weights_in(db.sheets, load_id))
  tally(weights)
}

fn tally(weights: [Weight]) -> Map<Int, Size> {
  claim is_tally_of(result, weights)

  var grams = Map<Int, Size>()
  for done, weight in weights {
    invariant is_tally_of(grams, weights[..done])

    grams.get_or_insert(weight.grade_id, 0) += weight.grams
  }

  grams
}

pub spec fn is_tally_of(grams: Map<Int, Size>, weights: [Weight]) -> Bool {
  every grade_id: Int {
    grams.has(grade_id) == weights.any(it => it.grade_id == grade_id)
      and (grams.get(grade_id) else 0) == state.grams_of(weights, grade_id)
  }
}

pub fn loads_to_weigh(db: State, member: Member) -> Map<Int, Load> {
  var found = loads(db, member)
  found.retain(
    (id, load) => member.is_coordinator
      and load.is_open
      and db.sheets.count_by(it => it.load, id) > 0
  )
  found
}

// The loads that may have something left for this member to sell.
pub fn loads_to_sell(db: State, member: Member) -> Map<Int, Load> {
  var found = loads(db, member)
  found.retain((_, load) => member.is_coordinator and not load.is_open)
  found
}
