// A coordinator bundles accepted sheets into a load for a buyer.
import calls { Edit, Seen }
import time
import server/backend { Now, Staff, Tx }
import server/private_rows { Private }
import ../share/sales { first_sale_number }
import ./access { FoundSheet, Member }
import ./checking
import ./dates
import ./loads { Details, Load }
import ./sheets { Sheet }
import ./state { State, Status }

// The sheets that are ready to be bundled.
export query ready(staff: Staff, db: State) -> List<Sheet> {
  access.sheets_to_bundle(db, access.coordinator(staff)).map(found => sheets.shown(db, found))
}

export mutation bundle(
  staff: Staff,
  edit db: State,
  now: Now,
  seen: Seen<List<Sheet>>,
  details: Details,
) -> Int {
  spec is_dated_well =
    details.sent_on.year >= 2008 and time.days_between(dates.today(now), details.sent_on) <= 30
  claim if is_dated_well and are_ready(seen.value, old db, details.sent_on) { succeeds }
  claim if succeeds {
    db.loads.row(result) is some(load)
      and load.is_open
      and loads.details_of(load) == details
      and has_bundled(old db, db, seen.value, result)
  }

  // Nothing else changes, which the proofs of the store's rules need to know.
  claim identical(db, State {
    ..old db,
    sheets: db.sheets,
    loads: db.loads,
    last_load_id: db.last_load_id,
  })

  claim if succeeds {
    (old db).loads.row(result) is none and db.loads.differs_only_at((old db).loads, result)
  }

  Details { buyer, sent_on, note } = details
  check_date(sent_on, now)
  id = db.last_load_id + 1
  db.last_load_id = id
  db.loads.insert(id, state.Load { buyer, sent_on, note })
  put_in_load(edit db, staff, id, seen)
  id
}

export mutation add_sheets(staff: Staff, edit db: State, id: Int, seen: Seen<List<Sheet>>) {
  put_in_load(edit db, staff, id, seen)
}

export mutation take_out(staff: Staff, edit db: State, seen: Seen<Sheet>) {
  coordinator = access.coordinator(staff)
  found = access.sheet(db, coordinator, seen.value.id)
  seen.check_unchanged(sheets.shown(db, found))
  load_id = found.sheet.status.load_id() else fail calls.invalid("That sheet isn't in a load.")
  check_open(access.load(db, coordinator, load_id))
  move_sheets(edit db, coordinator, [found.id], from: :bundled(load_id), to: :accepted)
}

export mutation update(
  staff: Staff,
  edit db: State,
  edit tx: Tx,
  id: Int,
  change: Edit<Details>,
) -> Details {
  coordinator = access.coordinator(staff)
  load = access.load(db, coordinator, id)
  details = change.over(loads.details_of(load))
  if not load.is_open
      and details.sent_on != load.sent_on
      and details.sent_on > dates.today(tx.now) {
    fail calls.invalid("This load has the buyer's weights, so it can't be dated after today.")
  }

  check_date(details.sent_on, tx.now)
  for found in access.sheets_in_load(db, coordinator, id) {
    check_collected_by(found, details.sent_on)
  }

  Details { buyer, sent_on, note } = details
  has_sales = load.stage() is not :unweighed
  var sales = copy load.sales
  if has_sales { (sales[0].buyer, sales[0].sold_on) = (buyer, sent_on) }
  prove every i in 0..sales.size {
    sales[i].number == load.sales[i].number and sales[i].lines == load.sales[i].lines
  }

  prove if state.are_apart(load.sales) { state.are_apart(sales) }
  prove state.match_except(load.sales, sales, first_sale_number)
  var changed = state.Load { ..load, buyer, sent_on, note, sales }

  // A load has no history until its first sale.
  if has_sales {
    if buyer != load.buyer { changed.record(:buyer(load.buyer, buyer), tx) }
    if sent_on != load.sent_on { changed.record(:date(load.sent_on, sent_on), tx) }
  }

  db.loads.put(id, changed)
  details
}

// Deletes a load, which leaves its sheets ready for another.
export mutation unbundle(staff: Staff, edit db: State, seen: Seen<Load>) {
  (coordinator, id) = (access.coordinator(staff), seen.value.id)
  load = access.load(db, coordinator, id)
  if load.stage() is not :unweighed {
    fail calls.invalid("This load has been weighed by its buyer, so it stays on record.")
  }

  if not load.history.is_empty() { panic("a load has no history until its first sale") }
  seen.check_unchanged(loads.shown(db, coordinator, id))
  take_all_out(edit db, coordinator, id)
  db.loads.remove(id)
}

fn take_all_out(edit db: State, coordinator: Member, load_id: Int) {
  claim if succeeds { db.sheets.rows_with(it => it.load, load_id).is_empty() }
  claim identical(db, State { ..old db, sheets: db.sheets })
  claim every id: Int {
    state.is_kept_or_moved((old db).sheets.row(id), db.sheets.row(id), :bundled(load_id), :accepted)
  }

  ids = db.sheets.all_with_key(it => it.load, load_id).keys()
  move_sheets(edit db, coordinator, ids, from: :bundled(load_id), to: :accepted)
  spec left = db.sheets.rows_with(it => it.load, load_id)
  prove every id: Int {
    state.status_of(db.sheets.row(id)) != Status.bundled(load_id)
  }

  prove every id: Int { not left.has(id) }
  prove if left.keys().first() is some(first) { left.has(first) }
}

fn put_in_load(edit db: State, staff: Staff, load_id: Int, seen: Seen<List<Sheet>>) {
  claim if (old db).loads.row(load_id) is some(load)
      and load.is_open
      and are_ready(seen.value, old db, load.sent_on) {
    succeeds
  }

  claim if succeeds { has_bundled(old db, db, seen.value, load_id) }
  claim identical(db, State { ..old db, sheets: db.sheets })

  coordinator = access.coordinator(staff)
  load = access.load(db, coordinator, load_id)
  check_open(load)
  check_ready(db, staff, seen, load.sent_on)
  ids = seen.value.map(sheet => sheet.id)
  move_sheets(edit db, coordinator, ids, from: :accepted, to: :bundled(load_id))
}

fn check_ready(db: State, staff: Staff, seen: Seen<List<Sheet>>, sent_on: time.Date) {
  spec is_ready = are_ready(seen.value, db, sent_on)
  claim if is_ready { succeeds }

  ids = seen.value.map(sheet => sheet.id)
  if ids.is_empty() { fail calls.invalid("Choose at least one sheet.") }
  if Set.of(ids).size < ids.size { fail calls.invalid("A sheet can only go in once.") }

  var chosen = List<FoundSheet>()
  for done, sheet in seen.value {
    invariant if is_ready {
      every i in 0..done {
        chosen[i].sheet.status is :accepted
          and chosen[i].sheet.collection.collected_on <= sent_on
          and seen.value[i] == sheets.shown(db, chosen[i])
      }
    }

    chosen.push(checking.unbundled_sheet(db, staff, sheet.id))
  }

  for found in chosen {
    if found.sheet.status is not :accepted {
      fail calls.invalid(`Sheet {sheet} has to be accepted first.`)
        .with_value("sheet", "{found.id}")
    }

    check_collected_by(found, sent_on)
  }

  seen.check_unchanged(chosen.map(found => sheets.shown(db, found)))
}

// Takes each of these sheets from one status to another. The caller has checked that they have the
// first.
fn move_sheets(edit db: State, coordinator: Member, ids: [Int], from: Status, to: Status) {
  claim identical(db, State { ..old db, sheets: db.sheets })
  claim every id: Int {
    state.is_kept_or_moved((old db).sheets.row(id), db.sheets.row(id), from, to)
  }

  claim if succeeds {
    every id in ids { state.status_of(db.sheets.row(id)) == to }
  }

  claim every id: Int {
    ids.has(id) or identical(db.sheets.row(id), (old db).sheets.row(id))
  }

  claim if coordinator.is_coordinator and ids.all(id => (old db).sheets.row(id) is not none) {
    succeeds
  }

  for done, id in ids {
    invariant every moved in ids[..done] { state.status_of(db.sheets.row(moved)) == to }
    invariant every other: Int {
      state.is_kept_or_moved((old db).sheets.row(other), db.sheets.row(other), from, to)
    }

    found = access.sheet(db, coordinator, id)
    if found.sheet.status != from { panic("the caller has checked its status") }
    db.sheets.put(id, Private(found.volunteer_id, state.Sheet { ..found.sheet, status: to }))
  }
}

fn check_open(load: state.Load) {
  if not load.is_open {
    fail calls.invalid("This load has the buyer's weights. Reopen it to change its sheets.")
  }
}

fn check_date(sent_on: time.Date, now: Moment) {
  dates.check_year(sent_on)
  if time.days_between(dates.today(now), sent_on) > 30 {
    fail calls.invalid("A load can't be dated more than 30 days ahead.")
  }
}

fn check_collected_by(found: FoundSheet, sent_on: time.Date) {
  if found.sheet.is_too_late_for(sent_on) {
    fail calls.invalid(`Sheet {sheet} was collected after this load's date.`)
      .with_value("sheet", "{found.id}")
  }
}

// ## For the claims

// Whether these sheets are accepted, were collected in time, and are still as they were seen.
spec fn are_ready(seen: [Sheet], db: State, sent_on: time.Date) -> Bool {
  not seen.is_empty()
    and seen.all_distinct(sheet => sheet.id)
    and every sheet in seen { is_ready_sheet(sheet, db, sent_on) }
}

spec fn is_ready_sheet(seen: Sheet, db: State, sent_on: time.Date) -> Bool {
  row = db.sheets.row(seen.id) else return false
  sheet = state.sheet_in(row) else return false
  sheet.status is :accepted
    and sheet.collection.collected_on <= sent_on
    and seen == sheets.shown(db, FoundSheet { id: seen.id, volunteer_id: row.owner, sheet })
}

// Whether the chosen sheets are now in this load, and no other sheet has changed.
spec fn has_bundled(before: State, after: State, chosen: [Sheet], load_id: Int) -> Bool {
  every id: Int {
    (old_row, new_row) = (before.sheets.row(id), after.sheets.row(id))
    state.is_kept_or_moved(old_row, new_row, :accepted, :bundled(load_id))
      and if chosen.any(sheet => sheet.id == id) {
        state.load_of(new_row) == load_id
      } else {
        identical(old_row, new_row)
      }
  }
}
