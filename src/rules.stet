// What each rule in `State.rules` and `State.invariants` tests, given the State before a change and
// after it.
part of state

// ## The price list

fn same_price_list(before: State, after: State) -> Bool {
  after.families.all_changes(before.families, (_, _, _) => false)
    and after.grades.all_changes(before.grades, (_, _, _) => false)
}

fn grades_stay(before: State, after: State) -> Bool {
  after.grades.all_changes(before.grades, (_, old_grade, new_grade) => {
    old_grade is none or old_grade?.family_id == new_grade?.family_id
  })
}

// A load's figures are worked out from its lines alone.
fn same_lines(before: State, after: State) -> Bool {
  after.loads.all_changes(before.loads, (_, old_load, new_load) => {
    lines_of(old_load) == lines_of(new_load)
  })
}

// ## Sheets

fn writes_own_sheets(before: State, after: State, user_id: Str, rank: Int) -> Bool {
  after.sheets.all_changes(before.sheets, (_, old_row, new_row) => {
    writing_of(old_row) == writing_of(new_row)
      or (roles.is_member(rank) and is_own(old_row, user_id) and is_own(new_row, user_id))
  })
}

fn changes_are_handed_in(before: State, after: State) -> Bool {
  after.sheets.all_changes(before.sheets, (_, old_row, new_row) => {
    writing_of(old_row) == writing_of(new_row) or status_of(new_row) is none | some(:handed_in)
  })
}

fn decides_nothing(before: State, after: State, user_id: Str) -> Bool {
  after.sheets.all_changes(before.sheets, (_, _, new_row) => {
    is_own(new_row, user_id) and status_of(new_row) is none | some(:handed_in)
  })
}

// This also keeps a sheet from going straight from one load to another.
fn bundles_only_accepted(before: State, after: State) -> Bool {
  after.sheets.all_changes(before.sheets, (_, old_row, new_row) => {
    load_of(new_row) is none
      or load_of(new_row) == load_of(old_row)
      or status_of(old_row) is some(:accepted)
  })
}

// A coordinator may still change a bundled sheet's status, to take it out of its load.
fn bundled_sheets_stay(before: State, after: State, is_coordinator: Bool) -> Bool {
  after.sheets.all_changes(before.sheets, (_, old_row, new_row) => {
    load_of(old_row) is none or (is_coordinator and writing_of(old_row) == writing_of(new_row))
  })
}

// ## Loads

fn weighed_loads_stay(before: State, after: State) -> Bool {
  after.sheets.all_changes(before.sheets, (_, old_row, new_row) => {
    load_of(old_row) == load_of(new_row)
      or not (before.is_weighed(load_of(old_row)) or after.is_weighed(load_of(new_row)))
  })
}

fn receipts_stay(before: State, after: State) -> Bool {
  after.loads.all_changes(before.loads, (_, old_load, new_load) => {
    (earlier, later) = (old_load?.receipts else [], new_load?.receipts else [])
    earlier.size <= later.size and later[..earlier.size] == earlier
  })
}

fn changes_are_recorded(before: State, after: State, user_id: Str, now: Moment) -> Bool {
  after.loads.all_changes(before.loads, (_, old_load, new_load) => {
    was = old_load else return true
    if was.receipts.is_empty() { return true }
    load = new_load else return false
    lists_changes(was, load, user_id, now) and lists_closing(was, load, user_id, now)
  })
}

// Whether the load's changes have grown by just what happened to it, with who did that and when.
fn lists_changes(was: Load, load: Load, user_id: Str, now: Moment) -> Bool {
  require not was.receipts.is_empty()

  var happened = List<Change>()
  if load.buyer != was.buyer { happened.push(:buyer(was.buyer, load.buyer)) }
  if load.sent_on != was.sent_on { happened.push(:date(was.sent_on, load.sent_on)) }
  if load.is_open and not was.is_open { happened.push(:reopened) }
  after_receipt = was.receipts.size - 1
  load.changes
    == was.changes + happened.map(change => RecordedChange {
      change,
      made_by: user_id,
      made_at: now,
      after_receipt,
    })
}

// Whether there's a new receipt that says who closed the load again and when, if anyone did.
fn lists_closing(was: Load, load: Load, user_id: Str, now: Moment) -> Bool {
  is_closed = was.is_open and not load.is_open
  added = load.receipts.get(was.receipts.size) else return not is_closed
  added.closes_again == is_closed and added.entered_by == user_id and added.entered_at == now
}

// A load that's already weighed and dated ahead may keep its weights and its date.
fn weighed_loads_are_sent(before: State, after: State, today: time.Date) -> Bool {
  after.loads.all_changes(before.loads, (_, old_load, new_load) => {
    load = new_load else return true
    load.is_open
      or load.sent_on <= today
      or (old_load?.sent_on == load.sent_on and lines_of(old_load) == load.lines())
  })
}

// This goes by the price list of the day, so it only tests lines as they're saved.
fn losses_are_real(before: State, after: State) -> Bool {
  after.loads.all_changes(before.loads, (_, old_load, new_load) => {
    lines = lines_of(new_load) else return true
    lines_of(old_load) == lines or has_real_losses(lines, after.grades)
  })
}

// Whether nothing is lost beside extra weight in a usually cheaper grade of its family, unless the
// buyer took some of it, and paid less for that.
pub fn has_real_losses(lines: [Line], grades: store.Table<Int, Grade>) -> Bool {
  outcomes = compare(lines).outcomes
  not outcomes.any(
    short => short.lost > 0 and outcomes.any(over => {
      over.extra > 0
        and over.line.family_id == short.line.family_id
        and (short.line.weighed_out == 0 or short.line.price >= over.line.price)
        and grades.get(short.line.grade_id) is some(dearer)
        and grades.get(over.line.grade_id) is some(cheaper)
        and cheaper.price < dearer.price
    })
  )
}

fn sheets_have_loads(before: State, after: State) -> Bool {
  State { sheets, loads, .. } = after
  has_load = sheets.all_changes(before.sheets, (_, _, new_row) => {
    if load_of(new_row) is some(id) { loads.has(id) } else { true }
  })

  has_load
    and loads.all_changes(
      before.loads,
      (id, _, _) => loads.has(id) or sheets.count_by(it => it.load, id) == 0,
    )
}

fn receipts_agree(before: State, after: State) -> Bool {
  after.loads.all_changes(before.loads, (id, old_load, new_load) => {
    lines = lines_of(new_load) else return true
    lines_of(old_load) == lines or after.agrees_with_sheets(id, lines)
  })
}

// ## Reading rows
// A row is none before it's added and after it's removed. Those that are `pub` are for other
// modules' claims, and the claim in main.stet keeps any query or mutation from calling them.

pub fn sheet_in(row: Private<Sheet>?) -> Sheet? {
  stored = try row
  stored.read(private_rows.read_as(stored.owner))
}

pub fn status_of(row: Private<Sheet>?) -> Status? { sheet_in(row)?.status }
pub fn load_of(row: Private<Sheet>?) -> Int? { (try status_of(row)).load_id() }
fn weights_on(row: Private<Sheet>?) -> List<Weight> { sheet_in(row)?.collection.weights else [] }

// Who wrote a sheet, and what they wrote.
pub fn writing_of(row: Private<Sheet>?) -> (Text, Collection)? {
  ((try row).owner, (try sheet_in(row)).collection)
}

fn is_own(row: Private<Sheet>?, user_id: Str) -> Bool { row is none or row?.owner == user_id }

fn lines_of(row: Load?) -> List<Line>? { (try row).lines() }

fn State.is_weighed(self, load_id: Int?) -> Bool {
  load_id is some(id) and @loads.get(id) is some(load) and not load.is_open
}

fn State.agrees_with_sheets(self, load_id: Int, lines: [Line]) -> Bool {
  claim result == are_lines_for(lines, weights_in(@sheets, load_id), @grades)

  weights = rows_in_load(@sheets, load_id).flat_map(((_, row)) => weights_on(row))
  Set.of(lines.map(line => line.grade_id)).size == lines.size
    and weights.all(it => it.grams == 0 or lines.any(line => line.grade_id == it.grade_id))
    and lines.all(line => {
      @grades.get(line.grade_id)?.family_id == line.family_id
        and line.weighed_in
          == weights.sum(it => if it.grade_id == line.grade_id { it.grams } else { 0 })
    })
}

// The proofs of the rules need this of a loop that edits several sheets.
pub spec fn is_kept_or_moved(
  old_row: Private<Sheet>?,
  new_row: Private<Sheet>?,
  from: Status,
  to: Status,
) -> Bool {
  identical(old_row, new_row)
    or (writing_of(old_row) == writing_of(new_row)
      and status_of(old_row) == from
      and status_of(new_row) == to)
}
