// What the server saves, and the rules that it follows. Rows are held in memory, and each change is
// synced to a log on disk before the reply is sent.
import time
import server/members
import server/private_rows { Private }
import server/saved_state
import server/store
import ../share/comparison { Line }
import ../share/values { Name, Note, Place, Price }
import ./roles { Role }

// Grades that a buyer might take for one another, such as clear and mixed plastic.
pub data Family { name: Name }

// `price` is only the usual one, since each load has its own. A grade that's no longer collected is
// retired, because old sheets still name it.
pub data Grade { family_id: Int, name: Name, price: Price, is_retired: Bool = false }

pub data Weight { grade_id: Int, grams: Size }

// The part of a sheet that its volunteer writes.
pub data Collection { collected_on: time.Date, place: Place, weights: List<Weight>, note: Note }

// A sheet names its load, and not the other way round, so it can't be in two.
pub type Status = handed_in | sent_back(reason: Text) | accepted | bundled(load_id: Int)

pub fn Status.load_id(self) -> Int? {
  if self is :bundled(id) { id } else { none }
}

// `checked_by` is the coordinator who accepted the sheet or sent it back.
pub data Sheet { collection: Collection, status: Status = :handed_in, checked_by: Text? = none }

pub data SheetIndexes { volunteer: store.Index<Text>, load: store.Index<Int> }

pub SheetIndexes is store.Indexes<Int, Private<Sheet>> {
  fn add_keys(edit self, _id: Int, row: Private<Sheet>) {
    @volunteer.add(row.owner)
    if row.read_for_index(@load).status is :bundled(load_id) { @load.add(load_id) }
  }
}

// The buyer's weights and prices, beside what the load's sheets came to when they were entered.
pub data Receipt { lines: List<Line>, entered_by: Text, entered_at: Moment }

// Sheets can join and leave a load while it's open. Each correction adds a receipt.
pub data Load {
  buyer: Name,
  sent_on: time.Date,
  note: Note,
  is_open: Bool = true,
  receipts: List<Receipt> = [],
} where is_open or not receipts.is_empty()

// The lines that count, which are the newest. An open load has none, even if it's been reopened.
pub fn Load.lines(self) -> List<Line>? {
  if @is_open { none } else { @receipts.last()?.lines }
}

pub type State {
  // By user id. Show these to others, and not email addresses.
  pub names: store.Table<Text, Name> = store.Table(),
  pub families: store.Table<Int, Family> = store.Table(),
  pub grades: store.Table<Int, Grade> = store.Table(),

  // A sheet's owner is its volunteer. People refer to it by its id, so no id is used twice.
  pub sheets: store.Table<Int, Private<Sheet>, store.InMemory, SheetIndexes> = store.Table(),
  pub last_sheet_id: Int = 0,
  pub loads: store.Table<Int, Load> = store.Table(),
  pub last_load_id: Int = 0,
}

pub State is store.Tables

pub fn State.grade(self, id: Int) -> Grade {
  @grades.get(id) else panic("no grade is ever removed")
}

pub const database = saved_state.Database<State>.new()

// Users sign in with an email address that they've shown is theirs. Their session is in a cookie.
pub const store_options: saved_state.Options = saved_state.Options {
  members: members.Options {
    token_transport: :cookie,
    names: :confirmed_emails,
    // This lets one coordinator remove another who has left.
    top_role: Role.coordinator.rank(),
  },
}

pub State is saved_state.Stored {
  keeps_members = true
  keeps_jobs = true
  staff_role = Role.coordinator.rank()  // The lowest rank for an export that takes `Staff`.

  // This runs after every change, and nothing is saved if a rule is broken. Each `proved require`
  // also has `stet prove` show that no mutation can break that rule.
  fn rules(before: State, after: State, edit tx: saved_state.Tx) {
    State { names, families, grades, sheets, loads, last_sheet_id: _, last_load_id: _ } = after
    is_coordinator = roles.is_coordinator(tx.role)

    only_own_name = names.all_changes(before.names, (id, _, _) => id == tx.user_id)
    tx.guard_rule("only a coordinator sets someone else's name", only_own_name or is_coordinator)

    same_list = families.all_changes(before.families, (_, _, _) => false)
      and grades.all_changes(before.grades, (_, _, _) => false)
    kept_list =
      tx.keeps_rule("only a coordinator changes the price list", same_list or is_coordinator)
    proved require kept_list

    grades_stay = grades.all_changes(before.grades, (_, old_grade, new_grade) => {
      old_grade is none or old_grade?.family_id == new_grade?.family_id
    })

    kept_grades = tx.keeps_rule("a grade stays in its family for good", grades_stay)
    proved require kept_grades

    only_own_sheets = sheets.all_changes(before.sheets, (_, old_row, new_row) => {
      writing_of(old_row) == writing_of(new_row)
        or (roles.is_member(tx.role)
          and is_own(old_row, tx.user_id)
          and is_own(new_row, tx.user_id))
    })

    kept_own_sheets = tx.keeps_rule("only its volunteer writes a sheet", only_own_sheets)
    proved require kept_own_sheets

    changes_are_checked = sheets.all_changes(before.sheets, (_, old_row, new_row) => {
      writing_of(old_row) == writing_of(new_row) or status_of(new_row) is none | some(:handed_in)
    })

    kept_checks = tx.keeps_rule("a changed sheet has to be accepted again", changes_are_checked)
    proved require kept_checks

    nothing_decided = sheets.all_changes(before.sheets, (_, _, new_row) => {
      is_own(new_row, tx.user_id) and status_of(new_row) is none | some(:handed_in)
    })

    kept_decisions =
      tx.keeps_rule("only a coordinator decides on a sheet", nothing_decided or is_coordinator)
    proved require kept_decisions

    // This also keeps a sheet from going straight from one load to another.
    only_accepted = sheets.all_changes(before.sheets, (_, old_row, new_row) => {
      load_of(new_row) is none
        or load_of(new_row) == load_of(old_row)
        or status_of(old_row) is some(:accepted)
    })

    kept_bundling = tx.keeps_rule("only an accepted sheet is bundled", only_accepted)
    proved require kept_bundling

    bundled_is_fixed = sheets.all_changes(before.sheets, (_, old_row, new_row) => {
      load_of(old_row) is none or (is_coordinator and writing_of(old_row) == writing_of(new_row))
    })

    kept_bundled = tx.keeps_rule("a bundled sheet can't be changed or withdrawn", bundled_is_fixed)
    proved require kept_bundled

    same_loads = loads.all_changes(before.loads, (_, _, _) => false)
    kept_loads = tx.keeps_rule("only a coordinator changes a load", same_loads or is_coordinator)
    proved require kept_loads

    only_open_loads = sheets.all_changes(before.sheets, (_, old_row, new_row) => {
      load_of(old_row) == load_of(new_row)
        or not (before.is_weighed(load_of(old_row)) or after.is_weighed(load_of(new_row)))
    })

    kept_weighed = tx.keeps_rule("no sheet joins or leaves a weighed load", only_open_loads)
    proved require kept_weighed

    receipts_stay = loads.all_changes(before.loads, (_, old_load, new_load) => {
      (earlier, later) = (old_load?.receipts else [], new_load?.receipts else [])
      earlier.size <= later.size and later[..earlier.size] == earlier
    })

    kept_receipts = tx.keeps_rule("the buyer's weights are never erased", receipts_stay)
    proved require kept_receipts
  }

  // These are also tested on all the rows that a new release starts with.
  fn invariants(before: State, after: State, edit checks: saved_state.Checks) {
    State { sheets, loads, .. } = after
    has_load = sheets.all_changes(before.sheets, (_, _, new_row) => {
      if load_of(new_row) is some(id) { loads.has(id) } else { true }
    })

    none_left = loads.all_changes(
      before.loads,
      (id, _, _) => loads.has(id) or sheets.count_by(it => it.load, id) == 0,
    )
    checks.guard_rule("a bundled sheet's load exists", has_load and none_left)

    receipts_agree = loads.all_changes(before.loads, (id, _, new_load) => {
      if new_load is some(load) and load.lines() is some(lines) {
        after.agrees_with_sheets(id, lines)
      } else {
        true
      }
    })

    checks.guard_rule("a load is compared with just what's on its sheets", receipts_agree)
  }
}

// ## For the rules
// A row is none before it's added and after it's removed.

fn sheet_in(row: Private<Sheet>?) -> Sheet? {
  stored = try row
  stored.read(private_rows.read_as(stored.owner))
}

fn status_of(row: Private<Sheet>?) -> Status? { sheet_in(row)?.status }
fn load_of(row: Private<Sheet>?) -> Int? { (try status_of(row)).load_id() }

// Who wrote a sheet, and what they wrote.
fn writing_of(row: Private<Sheet>?) -> (Text, Collection)? {
  ((try row).owner, (try sheet_in(row)).collection)
}

fn is_own(row: Private<Sheet>?, user_id: Str) -> Bool { row is none or row?.owner == user_id }

fn State.is_weighed(self, load_id: Int?) -> Bool {
  load_id is some(id) and @loads.get(id) is some(load) and not load.is_open
}

// Whether there's one line for each grade, with its real family and its weight on the sheets.
fn State.agrees_with_sheets(self, load_id: Int, lines: [Line]) -> Bool {
  rows = @sheets.all_with_key(it => it.load, load_id).values()
  weights = rows.flat_map(row => sheet_in(row)?.collection.weights else [])
  Set.of(lines.map(line => line.grade_id)).size == lines.size
    and lines.sum(line => line.weighed_in) == weights.sum(weight => weight.grams)
    and lines.all(line => {
      @grades.get(line.grade_id)?.family_id == line.family_id
        and line.weighed_in
          == weights.filter(it => it.grade_id == line.grade_id).sum(it => it.grams)
    })
}

// The proofs of the rules need this of a loop that edits several sheets.
pub spec fn is_kept_or_moved(
  old_row: Private<Sheet>?,
  new_row: Private<Sheet>?,
  from: Status,
  to: Status,
) -> Bool {
  identical(old_row, new_row)
    or (writing_of(old_row) == writing_of(new_row)
      and status_of(old_row) == from
      and status_of(new_row) == to)
}
