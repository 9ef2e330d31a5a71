// What the mutations claim, so that the store's rules can be proved of them without looking inside
// each one. None of this runs.
part of state

// What a loop that edits several sheets has to show of each.
pub spec fn is_kept_or_moved(
  old_row: Private<Sheet>?,
  new_row: Private<Sheet>?,
  from: Status,
  to: Status,
) -> Bool {
  identical(old_row, new_row)
    or (writing_of(old_row) == writing_of(new_row)
      and status_of(old_row) == from
      and status_of(new_row) == to)
}

// What a mutation that changes one load's sales has to show.
pub spec fn changes_sales_properly(
  before: State,
  after: State,
  id: Int,
  user_id: Str,
  now: Moment,
) -> Bool {
  identical(after, State { ..before, loads: after.loads })
    and after.loads.differs_only_at(before.loads, id)
    and before.loads.row(id) is some(was)
    and after.loads.row(id) is some(load)
    and is_proper_change(was, load, before, id, user_id, now)
    and is_sent(sales_of(before.loads.row(id)), load, dates.today(now))
    and every sale in sales_of(after.loads.row(id)) {
      has_counted(before.loads.row(id), sale.lines)
        or is_fit_to_save(sale, after, id, dates.today(now))
    }
}

// What a function that works out the changed load has to show, before that's saved.
pub spec fn is_proper_change(
  was: Load,
  load: Load,
  db: State,
  id: Int,
  user_id: Str,
  now: Moment,
) -> Bool {
  keeps_records(was, load, user_id, now) and has_fit_sales(was, load, db, id, dates.today(now))
}

// Whether the history has grown by just this change, and the load's other sales are as they were.
pub spec fn keeps_records(was: Load, load: Load, user_id: Str, now: Moment) -> Bool {
  was.history.size <= load.history.size
    and load.history[..was.history.size] == was.history
    and is_recorded(was, load, user_id, now)
    and ((was.is_open and not load.is_open) or differ_in_one(was.sales, load.sales))
    and keep_their_figures(was.counted_sales(), load.counted_sales())
    and (are_apart(load.sales) or not are_apart(was.sales))
}

// Whether each sale that counts either did already, or is fit to be saved today. One that keeps its
// lines only needs its date to be.
pub spec fn has_fit_sales(was: Load, load: Load, db: State, id: Int, today: time.Date) -> Bool {
  load.is_open or every sale in load.sales {
    (not was.is_open and was.sales.has(sale))
      or (load.sent_on <= today
        and sale.sold_on <= today
        and (has_counted(was, sale.lines) or is_fit_to_save(sale, db, id, today)))
  }
}

// Whether a sale agrees with its load's sheets and today's price list, and isn't dated ahead.
pub spec fn is_fit_to_save(sale: Sale, db: State, load_id: Int, today: time.Date) -> Bool {
  sale.sold_on <= today
    and not sale.lines.is_empty()
    and are_lines_for(sale.lines, weights_in(db.sheets, load_id), db.grades)
    and has_usual_prices(sale.lines, db.grades)
    and has_fair_prices(sale.lines)
}
