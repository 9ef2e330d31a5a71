// What each rule in `State.rules` and `State.invariants` tests, given the State before a change and
// after it.
part of state

// ## The price list

fn same_price_list(before: State, after: State) -> Bool {
  after.families.all_changes(before.families, (_, _, _) => false)
    and after.grades.all_changes(before.grades, (_, _, _) => false)
}

fn grades_stay(before: State, after: State) -> Bool {
  after.grades.all_changes(before.grades, (_, old_grade, new_grade) => {
    old_grade is none or old_grade?.family_id == new_grade?.family_id
  })
}

// A load's figures are worked out from its sales alone.
fn same_sales(before: State, after: State) -> Bool {
  after.loads.all_changes(before.loads, (_, old_load, new_load) => {
    sales_of(old_load) == sales_of(new_load)
  })
}

// ## Sheets

fn writes_own_sheets(before: State, after: State, user_id: Str, rank: Int) -> Bool {
  after.sheets.all_changes(before.sheets, (_, old_row, new_row) => {
    writing_of(old_row) == writing_of(new_row)
      or (roles.is_member(rank) and is_own(old_row, user_id) and is_own(new_row, user_id))
  })
}

fn changes_are_handed_in(before: State, after: State) -> Bool {
  after.sheets.all_changes(before.sheets, (_, old_row, new_row) => {
    writing_of(old_row) == writing_of(new_row) or status_of(new_row) is none | some(:handed_in)
  })
}

fn decides_nothing(before: State, after: State, user_id: Str) -> Bool {
  after.sheets.all_changes(before.sheets, (_, _, new_row) => {
    is_own(new_row, user_id) and status_of(new_row) is none | some(:handed_in)
  })
}

// This also keeps a sheet from going straight from one load to another.
fn bundles_only_accepted(before: State, after: State) -> Bool {
  after.sheets.all_changes(before.sheets, (_, old_row, new_row) => {
    load_of(new_row) is none
      or load_of(new_row) == load_of(old_row)
      or status_of(old_row) is some(:accepted)
  })
}

// A coordinator may still change a bundled sheet's status, to take it out of its load.
fn bundled_sheets_stay(before: State, after: State, is_coordinator: Bool) -> Bool {
  after.sheets.all_changes(before.sheets, (_, old_row, new_row) => {
    load_of(old_row) is none or (is_coordinator and writing_of(old_row) == writing_of(new_row))
  })
}

// ## Loads

fn weighed_loads_stay(before: State, after: State) -> Bool {
  after.sheets.all_changes(before.sheets, (_, old_row, new_row) => {
    load_of(old_row) == load_of(new_row)
      or not (before.is_weighed(load_of(old_row)) or after.is_weighed(load_of(new_row)))
  })
}

fn histories_stay(before: State, after: State) -> Bool {
  after.loads.all_changes(before.loads, (_, old_load, new_load) => {
    (earlier, later) = (old_load?.history else [], new_load?.history else [])
    earlier.size <= later.size and later[..earlier.size] == earlier
  })
}

// Whether each load's history has grown by just what happened to it, with who did that and when.
fn changes_are_recorded(before: State, after: State, user_id: Str, now: Moment) -> Bool {
  after.loads.all_changes(before.loads, (_, old_load, new_load) => {
    load = new_load else return true
    was = old_load else return load.sales.is_empty() and load.history.is_empty()
    is_recorded(was, load, user_id, now)
  })
}

fn is_recorded(was: Load, load: Load, user_id: Str, now: Moment) -> Bool {
  if load.history.size < was.history.size { return false }
  added = load.history[was.history.size..]
  added.all(entry => entry.made_by == user_id and entry.made_at == now)
    and ((added.size == 1 and is_change_to_sales(added[0].change, was, load))
      or added.map(entry => copy entry.change) == changes_to_details(was, load))
}

// Returns none if more has happened to the load than a change to its details or a reopening.
fn changes_to_details(was: Load, load: Load) -> List<Change>? {
  if was.sales.is_empty() {
    return if load.sales.is_empty() { some([]) } else { none }
  }

  if was.is_open and not load.is_open { return none }
  var sales = copy was.sales
  (sales[0].buyer, sales[0].sold_on) = (load.buyer, load.sent_on)
  if load.sales != sales { return none }

  var happened = List<Change>()
  if load.buyer != was.buyer { happened.push(:buyer(was.buyer, load.buyer)) }
  if load.sent_on != was.sent_on { happened.push(:date(was.sent_on, load.sent_on)) }
  if load.is_open and not was.is_open { happened.push(:reopened) }
  happened
}

// Whether this change is all that has happened to the load.
fn is_change_to_sales(change: Change, was: Load, load: Load) -> Bool {
  match change {
    :sold(sale) =>
      was.is_open == was.sales.is_empty() and not load.is_open and load.sales == was.sales + [sale]
    :corrected(earlier, sale) => not was.is_open
      and not load.is_open
      and was.sales.has(earlier)
      and sale.number == earlier.number
      and sale != earlier
      and load.sales == was.sales.map(it => if it.number == sale.number { sale } else { it })
    :cancelled(sale) => load.is_open == was.is_open
      and was.sales.has(sale)
      and sale.number != 1
      and load.sales == was.sales.filter(it => it.number != sale.number)
    :closed_again(earlier, sales) => was.is_open
      and not load.is_open
      and earlier == was.sales
      and sales == load.sales
      and sales.map(it => it.number) == earlier.map(it => it.number)
    :buyer(_, _) | :date(_, _) | :reopened => false
  }
}

// Only closing a reopened load may save several sales at once.
fn sales_change_singly(before: State, after: State) -> Bool {
  after.loads.all_changes(before.loads, (_, old_load, new_load) => {
    (some(was), some(load)) = (old_load, new_load) else return true
    (was.is_open and not load.is_open) or differ_in_one(was.sales, load.sales)
  })
}

fn differ_in_one(a: [Sale], b: [Sale]) -> Bool {
  a.all(sale => b.has(sale) or match_except(a, b, sale.number))
    and b.all(sale => a.has(sale) or match_except(a, b, sale.number))
}

pub fn match_except(a: [Sale], b: [Sale], number: Int) -> Bool {
  a.all(sale => sale.number == number or b.has(sale))
    and b.all(sale => sale.number == number or a.has(sale))
}

// A reopened load has no sale that counts, so closing it may change any figure.
fn figures_follow_receipts(before: State, after: State) -> Bool {
  after.loads.all_changes(before.loads, (_, old_load, new_load) => {
    keep_their_figures(sales_of(old_load), sales_of(new_load))
  })
}

pub fn keep_their_figures(earlier: [Sale], later: [Sale]) -> Bool {
  earlier.all(was => later.all(sale => {
    sale.number != was.number
      or sale.lines == was.lines
      or has_other_line(sale.lines, was.lines)
      or has_other_line(was.lines, sale.lines)
  }))
}

// Whether any of these lines has a grade, a weight or a price that `others` don't give it.
fn has_other_line(lines: [Line], others: [Line]) -> Bool {
  lines.any(line => others.all(it => {
    it.grade_id != line.grade_id
      or it.family_id != line.family_id
      or it.weighed_in != line.weighed_in
      or it.weighed_out != line.weighed_out
      or it.price != line.price
  }))
}

// A load that's already weighed and dated ahead may keep its weights and its date.
fn weighed_loads_are_sent(before: State, after: State, today: time.Date) -> Bool {
  after.loads.all_changes(before.loads, (_, old_load, new_load) => {
    load = new_load else return true
    is_sent(sales_of(old_load), load, today)
  })
}

fn is_sent(earlier: [Sale], load: Load, today: time.Date) -> Bool {
  load.counted_sales().all(sale => {
    (sale.sold_on <= today and load.sent_on <= today)
      or earlier.any(it => it.sold_on == sale.sold_on and it.lines == sale.lines)
  })
}

// ## Prices and losses

// This goes by the price list of the day, so it only tests lines as they're saved.
fn losses_are_real(before: State, after: State) -> Bool {
  after.loads.all_changes(before.loads, (_, old_load, new_load) => {
    sales_of(new_load).all(sale => {
      has_counted(old_load, sale.lines) or has_real_losses(sale.lines, after.grades)
    })
  })
}

// Whether nothing is lost beside extra weight in a usually cheaper grade of its family, unless the
// buyer took some of it, and paid less for that.
fn has_real_losses(lines: [Line], grades: store.Table<Int, Grade>) -> Bool {
  claim if has_usual_prices(lines, grades) and has_fair_prices(lines) { result }

  outcomes = compare(lines).outcomes
  not outcomes.any(
    short => short.lost > 0 and outcomes.any(over => {
      over.extra > 0
        and over.line.family_id == short.line.family_id
        and (short.line.weighed_out == 0 or short.line.price >= over.line.price)
        and grades.get(short.line.grade_id) is some(dearer)
        and grades.get(over.line.grade_id) is some(cheaper)
        and cheaper.price < dearer.price
    })
  )
}

// Prices are fair unless they'd have something that the buyer paid for called lost.
pub spec fn has_fair_prices(lines: [Line]) -> Bool {
  every line in lines { lines.all(other => not is_underpriced(line, other)) }
}

// Whether a collected grade that the buyer took none of is priced below a usually cheaper one of
// its family that has a surplus.
pub spec fn is_underpriced(untaken: Line, over: Line) -> Bool {
  untaken.weighed_in > 0
    and untaken.weighed_out == 0
    and over.family_id == untaken.family_id
    and over.weighed_out > over.weighed_in
    and over.usual_price < untaken.usual_price
    and over.price > untaken.price
}

// Whether the lines were saved with this price list.
pub spec fn has_usual_prices(lines: [Line], grades: store.Table<Int, Grade>) -> Bool {
  every line in lines { grades.row(line.grade_id)?.price == line.usual_price }
}

// ## The invariants

fn sheets_have_loads(before: State, after: State) -> Bool {
  State { sheets, loads, .. } = after
  has_load = sheets.all_changes(before.sheets, (_, _, new_row) => {
    if load_of(new_row) is some(id) { loads.has(id) } else { true }
  })

  has_load
    and loads.all_changes(
      before.loads,
      (id, _, _) => loads.has(id) or sheets.count_by(it => it.load, id) == 0,
    )
}

fn sales_agree(before: State, after: State) -> Bool {
  after.loads.all_changes(before.loads, (id, old_load, new_load) => {
    sales_of(new_load).all(sale => {
      has_counted(old_load, sale.lines)
        or (not sale.lines.is_empty() and after.agrees_with_sheets(id, sale.lines))
    })
  })
}

fn State.agrees_with_sheets(self, load_id: Int, lines: [Line]) -> Bool {
  claim result == are_lines_for(lines, weights_in(@sheets, load_id), @grades)

  weights = rows_in_load(@sheets, load_id).flat_map(((_, row)) => weights_on(row))
  Set.of(lines.map(line => line.grade_id)).size == lines.size
    and weights.all(it => it.grams == 0 or is_in_or_left_out(it.grade_id, lines, @grades))
    and lines.all(line => {
      @grades.get(line.grade_id)?.family_id == line.family_id
        and line.weighed_in
          == weights.sum(it => if it.grade_id == line.grade_id { it.grams } else { 0 })
    })
}

// Whether a grade has a line, or else none of its family has.
pub fn is_in_or_left_out(grade_id: Int, lines: [Line], grades: store.Table<Int, Grade>) -> Bool {
  grade = grades.get(grade_id) else return false
  lines.any(line => line.grade_id == grade_id)
    or lines.all(line => line.family_id != grade.family_id)
}

fn families_stay_apart(before: State, after: State) -> Bool {
  after.loads.all_changes(before.loads, (_, old_load, new_load) => {
    are_apart(new_load?.sales else []) or not are_apart(old_load?.sales else [])
  })
}

pub fn are_apart(sales: [Sale]) -> Bool {
  sales.all(
    a => sales.all(b => a.number == b.number or a.lines.all(line => not b.covers(line.family_id)))
  )
}

// ## Reading rows
// A row is none before it's added and after it's removed. Those that are `pub` are for other
// modules' claims, and the claim in main.stet keeps any query or mutation from calling them.

pub fn sheet_in(row: Private<Sheet>?) -> Sheet? {
  stored = try row
  stored.read(private_rows.read_as(stored.owner))
}

pub fn status_of(row: Private<Sheet>?) -> Status? { sheet_in(row)?.status }
pub fn load_of(row: Private<Sheet>?) -> Int? { (try status_of(row)).load_id() }

pub fn weights_on(row: Private<Sheet>?) -> List<Weight> {
  sheet_in(row)?.collection.weights else []
}

// Who wrote a sheet, and what they wrote.
pub fn writing_of(row: Private<Sheet>?) -> (Text, Collection)? {
  ((try row).owner, (try sheet_in(row)).collection)
}

fn is_own(row: Private<Sheet>?, user_id: Str) -> Bool { row is none or row?.owner == user_id }

fn sales_of(row: Load?) -> List<Sale> { row?.counted_sales() else [] }

// Whether a sale that counts has just these lines.
fn has_counted(row: Load?, lines: [Line]) -> Bool { sales_of(row).any(sale => sale.lines == lines) }

fn State.is_weighed(self, load_id: Int?) -> Bool {
  load_id is some(id) and @loads.get(id) is some(load) and not load.is_open
}
