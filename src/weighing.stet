// A coordinator enters a sale, with the weights and prices from the buyer's receipt.
part proofs/weighing
part sale_form

import calls { Edit, Seen }
import time
import server/backend { Staff, Tx }
import ../share/comparison { Line, are_same_receipt }
import ../share/sales { Sale, first_sale_number }
import ../share/values { Kilograms, LoadWeight, Name, Price }
import ./access { Member }
import ./dates
import ./loads { Load }
import ./materials
import ./state { Change, State, has_fair_prices, has_usual_prices, is_underpriced }

// The form has a line for every grade, since a buyer may find one that nobody collected. Nobody
// types `weighed_in`. It's here so that a save is stopped if the load's sheets have changed.
pub data BuyerLine { key grade_id: Int, weighed_in: Size, weight: LoadWeight?, price: Price }

pub data SaleForm { key number: Int, buyer: Name, sold_on: time.Date, family_ids: List<Int> }

// Each sale takes the lines of the families that are ticked for it, and the rest aren't saved.
pub data Form { sales: List<SaleForm>, lines: List<BuyerLine> }

// What saving a form does. `add_sale` does the first two, and `save` the others.
pub type Job = first_sale | later_sale | correction | closing

// A form as it opens, with the job that it has just now. Someone else's save can change that.
pub data Offer { job: Job, form: Form }

// This is none until the load has a sale. A reopened load's sales are saved together, so its form
// has them all, whatever `number` is.
export query saved_form(staff: Staff, db: State, id: Int, number: Int) -> Offer? {
  coordinator = access.coordinator(staff)
  load = access.load(db, coordinator, id)
  job: Job = match load.stage() {
    :unweighed => return none
    :weighed => :correction
    :reopened => :closing
  }

  Offer { job, form: saved_sales_form(db, coordinator, id, load, number) }
}

// This closes a reopened load, or corrects one sale of a weighed one. It never adds a sale.
export mutation save(
  staff: Staff,
  edit db: State,
  edit tx: Tx,
  id: Int,
  number: Int,
  change: Edit<Form>,
) -> Form {
  claim if succeeds {
    (old db).loads.row(id) is some(was) and not was.sales.is_empty()
  }

  // `over` returns what was typed, unless the load has changed since the form was opened.
  claim if (old db).loads.row(id) is some(was) {
    if saved_sales_form(old db, access.coordinator(staff), id, was, number) returns current {
      if change.over(current) returns typed {
        today = dates.today(tx.now)
        succeeds
            == (numbers_in(typed) == numbers_in(current)
              and if was.is_open {
                typed.is_valid([], old db, id, today)
              } else {
                typed.is_valid_correction(was, old db, id, today)
              })
          and (fails
            or (db.loads.row(id) is some(saved)
              and typed.is_saved_in(saved, old db)
              and typed.leaves_the_rest(was, saved)))
      }
    }
  }

  claim if succeeds {
    (old db).loads.row(id) is some(was)
      and db.loads.row(id) is some(saved)
      and goes_by_price_list(was, saved, old db)
  }

  claim if succeeds {
    state.changes_sales_properly(old db, db, id, tx.user_id, tx.now)
  }

  coordinator = access.coordinator(staff)
  load = access.load(db, coordinator, id)
  offered = saved_sales_form(db, coordinator, id, load, number)
  form = change.over(offered)
  if numbers_in(form) != numbers_in(offered) { fail other_sales() }
  saved = if load.stage() is :reopened {
    closed(db, coordinator, id, load, form, tx)
  } else {
    corrected(db, coordinator, id, load, form, tx)
  }

  db.loads.put(id, saved)
  saved_sales_form(db, coordinator, id, saved, form.sales[0].number)
}

// The form for a load's next sale. A reopened load has one too, but `add_sale` refuses it until
// the load is closed.
export query blank_form(staff: Staff, db: State, id: Int) -> Offer {
  coordinator = access.coordinator(staff)
  load = access.load(db, coordinator, id)
  Offer {
    job: if load.stage() is :unweighed { :first_sale } else { :later_sale },
    form: new_sale_form(db, coordinator, id, load, start: blank_sale(load)),
  }
}

// This adds a load's next sale, which may be its first. `start` is the blank sale that the form
// began from.
export mutation add_sale(
  staff: Staff,
  edit db: State,
  edit tx: Tx,
  id: Int,
  start: SaleForm,
  change: Edit<Form>,
) -> Form {
  // Whatever has happened since the form was opened, no saved sale changes.
  claim if succeeds {
    (old db).loads.row(id) is some(was)
      and db.loads.row(id) is some(saved)
      and saved.sales.size == was.sales.size + 1
      and saved.sales[..was.sales.size] == was.sales
  }

  claim if (old db).loads.row(id) is some(was) {
    if new_sale_form(old db, access.coordinator(staff), id, was, start) returns current {
      if change.over(current) returns typed {
        succeeds
            == (was.stage() is not :reopened
              and typed.sales.size == 1
              and typed.is_valid(was.sales, old db, id, dates.today(tx.now)))
          and (fails or (db.loads.row(id) is some(saved) and typed.is_added_to(was, saved, old db)))
      }
    }
  }

  claim if succeeds {
    (old db).loads.row(id) is some(was)
      and db.loads.row(id) is some(saved)
      and goes_by_price_list(was, saved, old db)
  }

  claim if succeeds {
    state.changes_sales_properly(old db, db, id, tx.user_id, tx.now)
  }

  coordinator = access.coordinator(staff)
  load = access.load(db, coordinator, id)
  if load.stage() is :reopened {
    fail calls.invalid("This load is open. Enter the buyer's weights before you add a sale.")
  }

  form = change.over(new_sale_form(db, coordinator, id, load, start))
  if form.sales.size != 1 { fail other_sales() }
  saved = with_new_sale(db, coordinator, id, load, form, tx)
  db.loads.put(id, saved)
  new_sale_form(db, coordinator, id, saved, start)
}

// This works on a reopened load too, since taking sheets out may leave a sale with nothing.
export mutation cancel_sale(staff: Staff, edit db: State, edit tx: Tx, id: Int, seen: Seen<Sale>) {
  claim if succeeds {
    db.loads.row(id) is some(saved) and saved.sales.all(it => it.number != seen.value.number)
  }

  claim if succeeds {
    state.changes_sales_properly(old db, db, id, tx.user_id, tx.now)
  }

  load = access.load(db, access.coordinator(staff), id)
  sale = find_sale(load, seen.value.number)
  if sale.is_first() {
    fail calls.invalid("A load's first sale can't be cancelled, only corrected.")
  }

  seen.check_unchanged(sale)
  db.loads.put(id, cancelled(load, sale, tx))
}

// For a load that turns out to have the wrong sheets in it.
export mutation reopen(staff: Staff, edit db: State, edit tx: Tx, seen: Seen<Load>) {
  (coordinator, id) = (access.coordinator(staff), seen.value.id)
  seen.check_unchanged(loads.shown(db, coordinator, id))
  var load = access.load(db, coordinator, id)
  if load.is_open { return }
  load.is_open = true
  load.record(:reopened, tx)
  db.loads.put(id, load)
}

fn numbers_in(form: Form) -> List<Int> { form.sales.map(sale => sale.number) }

// Only a caller that isn't the page could get this.
fn other_sales() -> calls.CallError { calls.invalid("That form is for other sales.") }

fn find_sale(load: state.Load, number: Int) -> Sale {
  load.sales.first_where(it => it.number == number)
    else fail calls.not_found("There's no such sale. It may have been cancelled.")
}

// This counts the history, so that a cancelled sale's number isn't used again.
fn next_number(load: state.Load) -> Int {
  first_sale_number + load.history.count(it => it.change is :sold(_))
}

fn others_than(load: state.Load, number: Int) -> List<Sale> {
  load.sales.filter(it => it.number != number)
}

// ## What becomes of the load

fn closed(
  db: State,
  coordinator: Member,
  id: Int,
  load: state.Load,
  form: Form,
  tx: Tx,
) -> state.Load {
  proved require coordinator.is_coordinator and load.stage() is :reopened
  proved require numbers_in(form) == load.sales.map(it => it.number)
  claim succeeds == form.is_valid([], db, id, dates.today(tx.now))
  claim if succeeds {
    form.is_saved_in(result, db) and goes_by_price_list(load, result, db)
  }

  claim if succeeds {
    state.is_proper_change(load, result, db, id, tx.user_id, tx.now)
  }

  sales = read_sales(db, coordinator, id, form, dates.today(tx.now))
  prove sales.map(it => it.number) == numbers_in(form)
  with_sales(load, sales, :closed_again(load.sales, sales), tx)
}

fn with_new_sale(
  db: State,
  coordinator: Member,
  id: Int,
  load: state.Load,
  form: Form,
  tx: Tx,
) -> state.Load {
  proved require coordinator.is_coordinator
    and load.stage() is not :reopened
    and form.sales.size == 1
  claim succeeds == form.is_valid(load.sales, db, id, dates.today(tx.now))
  claim if succeeds { result.sales[..load.sales.size] == load.sales }
  claim if succeeds {
    form.is_added_to(load, result, db) and goes_by_price_list(load, result, db)
  }

  claim if succeeds {
    state.is_proper_change(load, result, db, id, tx.user_id, tx.now)
  }

  typed = SaleForm { ..form.sales[0], number: next_number(load) }
  sale = read_sale(db, coordinator, id, typed, form.lines, load.sales, dates.today(tx.now))
  changed = with_sales(load, load.sales + [sale], :sold(sale), tx)
  prove state.match_except(load.sales, changed.sales, typed.number)
  prove state.keeps_records(load, changed, tx.user_id, tx.now)
  changed
}

fn corrected(
  db: State,
  coordinator: Member,
  id: Int,
  load: state.Load,
  form: Form,
  tx: Tx,
) -> state.Load {
  proved require coordinator.is_coordinator and not load.is_open and form.sales.size == 1
  proved require load.sales.any(it => it.number == form.sales[0].number)
  claim succeeds == form.is_valid_correction(load, db, id, dates.today(tx.now))
  claim if succeeds {
    form.is_saved_in(result, db) and goes_by_price_list(load, result, db)
  }

  claim if succeeds { form.leaves_the_rest(load, result) }
  claim if succeeds {
    state.is_proper_change(load, result, db, id, tx.user_id, tx.now)
  }

  typed = form.sales[0]
  (earlier, others) = (find_sale(load, typed.number), others_than(load, typed.number))
  var sale = read_at_any_prices(db, coordinator, id, typed, form.lines, others, dates.today(tx.now))
  proof same_receipt_is_repeated(typed.ticked(form.lines, db), earlier.lines, sale.lines, db, id)

  // Today's price list has no say in a receipt that hasn't changed.
  if are_same_receipt(earlier.lines, sale.lines) {
    sale.lines = earlier.lines
  } else {
    check_prices(db, sale.lines)
  }

  if sale == earlier { return load }
  prove earlier.is_first() or others.has(load.sales[0])
  with_correction(load, earlier, sale, tx)
}

fn with_correction(load: state.Load, earlier: Sale, sale: Sale, tx: Tx) -> state.Load {
  proved require not load.is_open
    and load.sales.has(earlier)
    and sale.number == earlier.number
    and sale != earlier
  proved require sale.lines == earlier.lines or not are_same_receipt(earlier.lines, sale.lines)
  proved require load.sales.all(
    other => other.number == sale.number or shares_no_family(other, sale)
  )
  claim state.keeps_records(load, result, tx.user_id, tx.now)
  claim not result.is_open
    and result.sales.has(sale)
    and result.sales.all(it => it == sale or load.sales.has(it))
  claim state.match_except(load.sales, result.sales, sale.number)
  claim result.sent_on == if sale.is_first() { sale.sold_on } else { load.sent_on }

  sales = load.sales.map(it => if it.number == sale.number { sale } else { it })
  prove every i in 0..sales.size {
    load.sales[i].number == sale.number or sales[i] == load.sales[i]
  }

  prove state.match_except(load.sales, sales, sale.number)
  with_sales(load, sales, :corrected(earlier, sale), tx)
}

fn cancelled(load: state.Load, sale: Sale, tx: Tx) -> state.Load {
  proved require load.sales.has(sale) and not sale.is_first()
  claim state.keeps_records(load, result, tx.user_id, tx.now) and result.is_open == load.is_open
  claim result.sales.all(it => it.number != sale.number and load.sales.has(it))

  var changed = state.Load { ..load, sales: load.sales.filter(it => it.number != sale.number) }
  changed.record(:cancelled(sale), tx)
  changed
}

// A weighed load has its first sale's buyer and date.
fn with_sales(load: state.Load, sales: List<Sale>, change: Change, tx: Tx) -> state.Load {
  (buyer, sent_on) = (sales[0].buyer, sales[0].sold_on)
  var changed = state.Load { ..load, buyer, sent_on, is_open: false, sales }
  changed.record(change, tx)
  changed
}
