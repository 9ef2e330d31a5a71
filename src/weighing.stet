// A coordinator enters a sale, with the weights and prices from the buyer's receipt.
import calls { Edit, Seen }
import time
import server/backend { Staff, Tx }
import ../share/comparison { Line, have_same_figures }
import ../share/sales { Sale }
import ../share/values { Kilograms, LoadWeight, Name, Price }
import ./access { Member }
import ./dates
import ./loads { Load }
import ./materials
import ./state { Change, State, has_fair_prices, has_usual_prices, is_underpriced }

// The form has a line for every grade, since a buyer may find one that nobody collected. Nobody
// types `weighed_in`. It's here so that a save is stopped if the load's sheets have changed.
pub data BuyerLine { key grade_id: Int, weighed_in: Size, weight: LoadWeight?, price: Price }

pub data SaleForm { key number: Int, buyer: Name, sold_on: time.Date, family_ids: List<Int> }

// Each sale takes the lines of the families that are ticked for it, and the rest aren't saved.
pub data Form { sales: List<SaleForm>, lines: List<BuyerLine> }

// An open load's sales are saved together, so its form has them all, whatever `number` is.
export query saved_form(staff: Staff, db: State, id: Int, number: Int) -> Form {
  form_for(db, access.coordinator(staff), id, number)
}

// This closes an open load, or corrects one sale of a weighed one.
export mutation save(
  staff: Staff,
  edit db: State,
  edit tx: Tx,
  id: Int,
  number: Int,
  change: Edit<Form>,
) -> Form {
  // `over` returns what was typed, unless the load has changed since the form was opened.
  claim if (old db).loads.row(id) is some(was) {
    if form_for(old db, access.coordinator(staff), id, number) returns current {
      if change.over(current) returns typed {
        others: List<Sale> = if was.is_open { [] } else { others_than(was, number) }
        succeeds
            == (numbers_in(typed) == numbers_in(current)
              and typed.is_valid(others, old db, id, dates.today(tx.now)))
          and (fails or (db.loads.row(id) is some(saved) and typed.is_saved_in(saved, old db)))
      }
    }
  }

  claim if succeeds {
    (old db).loads.row(id) is some(was)
      and db.loads.row(id) is some(saved)
      and goes_by_price_list(was, saved, old db)
  }

  claim if succeeds {
    state.changes_sales_fairly(old db, db, id, tx.user_id, tx.now)
  }

  coordinator = access.coordinator(staff)
  load = access.load(db, coordinator, id)
  offered = form_for(db, coordinator, id, number)
  form = change.over(offered)
  if numbers_in(form) != numbers_in(offered) { fail other_sales() }
  saved = if load.is_open {
    closed(db, coordinator, id, load, form, tx)
  } else {
    corrected(db, coordinator, id, load, form, tx)
  }

  db.loads.put(id, saved)
  form_for(db, coordinator, id, form.sales[0].number)
}

export query blank_form(staff: Staff, db: State, id: Int) -> Form {
  new_form(db, access.coordinator(staff), id)
}

// This adds a sale to a load that has its first.
export mutation add_sale(
  staff: Staff,
  edit db: State,
  edit tx: Tx,
  id: Int,
  change: Edit<Form>,
) -> Form {
  claim if (old db).loads.row(id) is some(was) {
    if new_form(old db, access.coordinator(staff), id) returns current {
      if change.over(current) returns typed {
        succeeds
            == (not was.is_open
              and typed.sales.size == 1
              and typed.is_valid(was.sales, old db, id, dates.today(tx.now)))
          and (fails or (db.loads.row(id) is some(saved) and typed.is_added_to(was, saved, old db)))
      }
    }
  }

  claim if succeeds {
    (old db).loads.row(id) is some(was)
      and db.loads.row(id) is some(saved)
      and goes_by_price_list(was, saved, old db)
  }

  claim if succeeds {
    state.changes_sales_fairly(old db, db, id, tx.user_id, tx.now)
  }

  coordinator = access.coordinator(staff)
  load = access.load(db, coordinator, id)
  if load.is_open {
    fail calls.invalid("This load is open. Enter the buyer's weights before you add a sale.")
  }

  form = change.over(new_form(db, coordinator, id))
  if form.sales.size != 1 { fail other_sales() }
  db.loads.put(id, with_new_sale(db, coordinator, id, load, form, tx))
  new_form(db, coordinator, id)
}

// This works on a reopened load too, since taking sheets out may leave a sale with nothing.
export mutation cancel_sale(staff: Staff, edit db: State, edit tx: Tx, id: Int, seen: Seen<Sale>) {
  claim if succeeds {
    db.loads.row(id) is some(saved) and saved.sales.all(it => it.number != seen.value.number)
  }

  claim if succeeds {
    state.changes_sales_fairly(old db, db, id, tx.user_id, tx.now)
  }

  load = access.load(db, access.coordinator(staff), id)
  sale = find_sale(load, seen.value.number)
  if sale.number == 1 {
    fail calls.invalid("A load's first sale can't be cancelled, only corrected.")
  }

  seen.check_unchanged(sale)
  db.loads.put(id, cancelled(load, sale, tx))
}

// For a load that turns out to have the wrong sheets in it.
export mutation reopen(staff: Staff, edit db: State, edit tx: Tx, seen: Seen<Load>) {
  (coordinator, id) = (access.coordinator(staff), seen.value.id)
  seen.check_unchanged(loads.shown(db, coordinator, id))
  var load = access.load(db, coordinator, id)
  if load.is_open { return }
  load.is_open = true
  load.record(:reopened, tx)
  db.loads.put(id, load)
}

fn numbers_in(form: Form) -> List<Int> { form.sales.map(sale => sale.number) }

// Only a caller that isn't the page could get this.
fn other_sales() -> calls.CallError { calls.invalid("That form is for other sales.") }

fn find_sale(load: state.Load, number: Int) -> Sale {
  load.sales.first_where(it => it.number == number)
    else fail calls.not_found("There's no such sale. It may have been cancelled.")
}

fn others_than(load: state.Load, number: Int) -> List<Sale> {
  load.sales.filter(it => it.number != number)
}

fn is_same_sale(a: Sale, b: Sale) -> Bool {
  a == b or (a.buyer == b.buyer and a.sold_on == b.sold_on and have_same_figures(a.lines, b.lines))
}

// ## What becomes of the load

fn closed(
  db: State,
  coordinator: Member,
  id: Int,
  load: state.Load,
  form: Form,
  tx: Tx,
) -> state.Load {
  proved require coordinator.is_coordinator and load.is_open
  proved require if load.sales.is_empty() {
    form.sales.size == 1
  } else {
    numbers_in(form) == load.sales.map(it => it.number)
  }

  claim succeeds == form.is_valid([], db, id, dates.today(tx.now))
  claim if succeeds {
    form.is_saved_in(result, db) and goes_by_price_list(load, result, db)
  }

  claim if succeeds {
    state.is_fair_change(load, result, db, id, tx.user_id, tx.now)
  }

  sales = read_sales(db, coordinator, id, form, dates.today(tx.now))
  prove sales.map(it => it.number) == numbers_in(form)
  if load.sales.is_empty() { return with_sales(load, sales, :sold(sales[0]), tx) }
  with_sales(load, sales, :closed_again(load.sales, sales), tx)
}

fn with_new_sale(
  db: State,
  coordinator: Member,
  id: Int,
  load: state.Load,
  form: Form,
  tx: Tx,
) -> state.Load {
  proved require coordinator.is_coordinator and not load.is_open and form.sales.size == 1
  claim succeeds == form.is_valid(load.sales, db, id, dates.today(tx.now))
  claim if succeeds {
    form.is_added_to(load, result, db) and goes_by_price_list(load, result, db)
  }

  claim if succeeds {
    state.is_fair_change(load, result, db, id, tx.user_id, tx.now)
  }

  typed = SaleForm { ..form.sales[0], number: load.history.count(it => it.change is :sold(_)) + 1 }
  sale = read_sale(db, coordinator, id, typed, form.lines, load.sales, dates.today(tx.now))
  changed = with_sales(load, load.sales + [sale], :sold(sale), tx)
  prove state.match_except(load.sales, changed.sales, typed.number)
  prove state.keeps_records(load, changed, tx.user_id, tx.now)
  changed
}

fn corrected(
  db: State,
  coordinator: Member,
  id: Int,
  load: state.Load,
  form: Form,
  tx: Tx,
) -> state.Load {
  proved require coordinator.is_coordinator and not load.is_open and form.sales.size == 1
  proved require load.sales.any(it => it.number == form.sales[0].number)
  claim succeeds
    == form.is_valid(others_than(load, form.sales[0].number), db, id, dates.today(tx.now))
  claim if succeeds {
    form.is_saved_in(result, db) and goes_by_price_list(load, result, db)
  }

  claim if succeeds {
    state.is_fair_change(load, result, db, id, tx.user_id, tx.now)
  }

  typed = form.sales[0]
  (earlier, others) = (find_sale(load, typed.number), others_than(load, typed.number))
  sale = read_sale(db, coordinator, id, typed, form.lines, others, dates.today(tx.now))
  if is_same_sale(earlier, sale) {
    proof same_figures_are_as_typed(typed.ticked(form.lines, db), earlier.lines, sale.lines)
    return load
  }

  prove typed.number == 1 or others.has(load.sales[0])
  with_correction(load, earlier, sale, tx)
}

fn with_correction(load: state.Load, earlier: Sale, sale: Sale, tx: Tx) -> state.Load {
  proved require not load.is_open
    and load.sales.has(earlier)
    and sale.number == earlier.number
    and sale != earlier
  proved require load.sales.all(
    other => other.number == sale.number or shares_no_family(other, sale)
  )
  claim state.keeps_records(load, result, tx.user_id, tx.now)
  claim not result.is_open
    and result.sales.has(sale)
    and result.sales.all(it => it == sale or load.sales.has(it))
  claim result.sent_on == if sale.number == 1 { sale.sold_on } else { load.sent_on }

  sales = load.sales.map(it => if it.number == sale.number { sale } else { it })
  prove every i in 0..sales.size {
    load.sales[i].number == sale.number or sales[i] == load.sales[i]
  }

  prove state.match_except(load.sales, sales, sale.number)
  with_sales(load, sales, :corrected(earlier, sale), tx)
}

fn cancelled(load: state.Load, sale: Sale, tx: Tx) -> state.Load {
  proved require load.sales.has(sale) and sale.number != 1
  claim state.keeps_records(load, result, tx.user_id, tx.now) and result.is_open == load.is_open
  claim result.sales.all(it => it.number != sale.number and load.sales.has(it))

  var changed = state.Load { ..load, sales: load.sales.filter(it => it.number != sale.number) }
  changed.record(:cancelled(sale), tx)
  changed
}

// A weighed load has its first sale's buyer and date.
fn with_sales(load: state.Load, sales: List<Sale>, change: Change, tx: Tx) -> state.Load {
  (buyer, sent_on) = (sales[0].buyer, sales[0].sold_on)
  var changed = state.Load { ..load, buyer, sent_on, is_open: false, sales }
  changed.record(change, tx)
  changed
}

// ## Reading a form

fn read_sales(db: State, coordinator: Member, id: Int, form: Form, today: time.Date) -> List<Sale> {
  proved require coordinator.is_coordinator
  claim succeeds == form.is_valid([], db, id, today)
  claim if succeeds {
    result.size == form.sales.size
      and state.are_apart(result)
      and every i in 0..result.size { form.sales[i].gives(form.lines, result[i], db, id, today) }
  }

  var sales = List<Sale>()
  for done, typed in form.sales {
    invariant sales.size == done and state.are_apart(sales)
    invariant every i in 0..done {
      form.sales[i].gives(form.lines, sales[i], db, id, today)
        and form.is_valid_at(i, [], db, id, today)
    }

    prove every i in 0..done {
      form.shares_weight(form.sales[i], typed, db, id)
        == sales[i].lines.any(line => typed.family_ids.has(line.family_id))
    } by {
      overlaps_as_typed(form, form.sales[i], sales[i], typed, db, id, today)
    }

    prove form.is_valid_at(done, [], db, id, today)
      == (typed.is_valid(form.lines, db, id, today) and typed.fits_beside(sales, today))
    sales.push(read_sale(db, coordinator, id, typed, form.lines, sales, today))
  }

  sales
}

// `others` are the load's other sales.
fn read_sale(
  db: State,
  coordinator: Member,
  id: Int,
  typed: SaleForm,
  form: [BuyerLine],
  others: [Sale],
  today: time.Date,
) -> Sale {
  proved require coordinator.is_coordinator
  claim succeeds == (typed.is_valid(form, db, id, today) and typed.fits_beside(others, today))
  claim if succeeds { typed.gives(form, result, db, id, today) }
  claim if succeeds { others.all(other => shares_no_family(other, result)) }

  SaleForm { number, buyer, sold_on, family_ids } = typed
  if (number == 1 and sold_on > today) or others.any(it => it.number == 1 and it.sold_on > today) {
    fail calls.invalid(
      "This load is dated after today, so it can't have been weighed. Check its date."
    )
  }

  if sold_on > today {
    fail calls.invalid(`The sale to {buyer} is dated after today. Check its date.`)
      .with_value("buyer", buyer)
  }

  check_after_sheets(db, coordinator, id, typed)
  check_unsold(db, family_ids, others)
  materials.check_grades(db, form.map(line => line.grade_id))
  ticked = form.filter(line => is_ticked(db, family_ids, line.grade_id))
  prove identical(ticked, typed.ticked(form, db))
  lines = read_lines(db, coordinator, id, family_ids, ticked)
  prove if lines.first() is some(first) {
    ticked.any(line => line.matches(first) and line.is_weighed(db, id))
  }

  proof lines_are_priced_as_typed(ticked, lines, db, id)
  if lines.is_empty() {
    fail calls.invalid(
      `The sale to {buyer} has nothing weighed in or out. Tick a family that it covers.`
    ).with_value("buyer", buyer)
  }

  check_prices(db, lines)
  Sale { number, buyer, sold_on, lines }
}

fn is_ticked(db: State, family_ids: [Int], grade_id: Int) -> Bool {
  family_ids.has(db.grade(grade_id).family_id)
}

fn check_after_sheets(db: State, coordinator: Member, id: Int, typed: SaleForm) {
  proved require coordinator.is_coordinator
  claim succeeds == is_after_sheets(typed.sold_on, db, id)

  for found in access.sheets_in_load(db, coordinator, id) {
    if found.sheet.collection.collected_on > typed.sold_on {
      fail calls.invalid(`The sale to {buyer} is dated before sheet {sheet} was collected.`)
        .with_value("buyer", typed.buyer)
        .with_value("sheet", "{found.id}")
    }
  }
}

fn check_unsold(db: State, family_ids: [Int], others: [Sale]) {
  claim succeeds == others.all(other => other.lines.all(line => not family_ids.has(line.family_id)))

  for other in others {
    taken = other.lines.first_where(line => family_ids.has(line.family_id)) else continue
    family = db.families.get(taken.family_id) else panic("no family is ever removed")
    fail calls.invalid(`{family} is already in the sale to {buyer}, and can't be in two.`)
      .with_value("family", family.name)
      .with_value("buyer", other.buyer)
  }
}

// What was weighed in comes from the load's sheets, whatever the form says.
fn read_lines(
  db: State,
  coordinator: Member,
  id: Int,
  family_ids: [Int],
  form: [BuyerLine],
) -> List<Line> {
  spec weights = state.weights_in(db.sheets, id)
  proved require form.all_distinct(line => line.grade_id)
  proved require form.all(
    line => db.grades.row(line.grade_id) is some(grade) and family_ids.has(grade.family_id)
  )
  claim succeeds == is_complete(form, family_ids, db, id)
  claim if succeeds { is_saved_as(form, result) }
  claim if succeeds {
    has_weighed_lines(form, result, db, id) and result.all(line => family_ids.has(line.family_id))
  }

  claim if succeeds { state.are_lines_for(result, weights, db.grades) }
  claim if succeeds { has_usual_prices(result, db.grades) }

  collected = access.collected(db, coordinator, id)
  prove if weights.first() is some(first) { collected.has(first.grade_id) }
  if collected.is_empty() { fail calls.invalid("This load has no sheets.") }
  for grade_id, _ in collected {
    invariant every other, _ in collected {
      _rest.has(other)
        or (db.grades.row(other) is some(grade)
          and (not family_ids.has(grade.family_id)
            or form.any(line => line.grade_id == other and line.weight is not none)))
    }

    if is_ticked(db, family_ids, grade_id)
        and not form.any(line => line.grade_id == grade_id and line.weight is not none) {
      fail calls.invalid(`Enter the buyer's weight for {grade}, even if it's 0.`)
        .with_value("grade", db.grade(grade_id).name)
    }
  }

  lines = form.map(line => Line {
    grade_id: line.grade_id,
    family_id: db.grade(line.grade_id).family_id,
    price: line.price,
    usual_price: db.grade(line.grade_id).price,
    weighed_in: collected.get(line.grade_id) else 0,
    weighed_out: line.weight?.grams else 0,
  })

  prove every weight in weights {
    collected.has(weight.grade_id) and state.grams_of(weights, weight.grade_id) >= weight.grams
  }

  prove every weight in weights {
    if is_among(db, family_ids, weight.grade_id) {
      lines.any(line => line.grade_id == weight.grade_id and line.weighed_in >= weight.grams)
    }
  }

  prove has_usual_prices(lines, db.grades)
  prove state.are_lines_for(lines, weights, db.grades)
  used = lines.filter(line => line.weighed_in > 0 or line.weighed_out > 0)
  prove state.are_lines_for(used, weights, db.grades)
  prove is_saved_as(form, lines)
  prove is_saved_as(form, used)
  prove has_weighed_lines(form, used, db, id)
  used.sorted_by(line => line.grade_id)
}

// A receipt has no price for a grade that the buyer took none of. If too low a one were entered,
// what was bought as a usually cheaper grade would be called lost.
fn check_prices(db: State, lines: [Line]) {
  claim succeeds == has_fair_prices(lines)

  for done, unsold in lines {
    invariant every line in lines[..done] { lines.all(other => not is_underpriced(line, other)) }

    if unsold.weighed_in == 0 or unsold.weighed_out > 0 { continue }
    above = lines.filter(it => {
      it.family_id == unsold.family_id
        and it.weighed_out > it.weighed_in
        and it.usual_price < unsold.usual_price
        and it.price > unsold.price
    })

    // Naming the best-paid one means that one correction is enough.
    surplus = above.max_by(it => it.price) else continue
    fail calls.invalid(
      `The buyer took no {grade}, but more {other} than we weighed. What would {grade} have fetched? Its usual price is Rp{price} per kg, and here it can't be priced below {other}.`
    )
      .with_value("grade", db.grade(unsold.grade_id).name)
      .with_value("other", db.grade(surplus.grade_id).name)
      .with_value("price", unsold.usual_price.with_commas())
  }
}

fn form_for(db: State, coordinator: Member, id: Int, number: Int) -> Form {
  claim succeeds
    == (db.loads.row(id) is some(load)
      and (load.is_open or load.sales.any(it => it.number == number)))

  claim if succeeds and db.loads.row(id) is some(load) {
    numbers_in(result)
      == if load.sales.is_empty() {
        [1]
      } else if load.is_open {
        load.sales.map(it => it.number)
      } else {
        [number]
      }
  }

  load = access.load(db, coordinator, id)
  if load.sales.is_empty() { return new_form(db, coordinator, id) }
  saved: List<Sale> = if load.is_open { load.sales } else { [find_sale(load, number)] }
  sales = saved.map(sale => SaleForm {
    number: sale.number,
    buyer: sale.buyer,
    sold_on: sale.sold_on,
    family_ids: sale.family_ids(),
  })

  Form { sales, lines: lines_for(db, coordinator, id, saved.flat_map(sale => sale.lines)) }
}

// This doesn't depend on what has been sold, so two people can each enter a sale at once. The page
// ticks the families, and a later sale gets its number when it's saved.
fn new_form(db: State, coordinator: Member, id: Int) -> Form {
  load = access.load(db, coordinator, id)
  sale = SaleForm { number: 1, buyer: load.buyer, sold_on: load.sent_on, family_ids: [] }
  Form { sales: [sale], lines: lines_for(db, coordinator, id, []) }
}

// Starts from a grade's last figures, if it has any, and otherwise from its usual price.
fn lines_for(db: State, coordinator: Member, id: Int, last_lines: [Line]) -> List<BuyerLine> {
  collected = access.collected(db, coordinator, id)
  access.grades(db, coordinator).map((grade_id, grade) => {
    last = last_lines.first_where(line => line.grade_id == grade_id)
    BuyerLine {
      grade_id,
      weighed_in: collected.get(grade_id) else 0,
      weight: if last is some(line) { Kilograms { grams: line.weighed_out } } else { none },
      price: last?.price else grade.price,
    }
  })
}

// ## For the claims

// Whether each of the form's sales is valid, and shares no family with another, whether that's on
// the form or not.
spec fn Form.is_valid(self, others: [Sale], db: State, load_id: Int, today: time.Date) -> Bool {
  every i in 0..@sales.size { @is_valid_at(i, others, db, load_id, today) }
}

spec fn Form.is_valid_at(
  self,
  i: Int,
  others: [Sale],
  db: State,
  load_id: Int,
  today: time.Date,
) -> Bool {
  @sales[i].is_valid(@lines, db, load_id, today)
    and @sales[i].fits_beside(others, today)
    and every j in 0..i { not @shares_weight(@sales[j], @sales[i], db, load_id) }
}

// Whether this is the sale that was typed, and is fit to be saved.
spec fn SaleForm.gives(
  self,
  form: [BuyerLine],
  sale: Sale,
  db: State,
  load_id: Int,
  today: time.Date,
) -> Bool {
  sale.number == @number
    and @is_saved_as(form, sale, db)
    and has_weighed_lines(@ticked(form, db), sale.lines, db, load_id)
    and state.is_sound(sale, db, load_id, today)
    and sale.lines.all(line => @family_ids.has(line.family_id))
}

// Whether there's a line for just those grades that were weighed in or out.
spec fn has_weighed_lines(form: [BuyerLine], lines: [Line], db: State, load_id: Int) -> Bool {
  every typed in form {
    typed.is_weighed(db, load_id) == lines.any(line => line.grade_id == typed.grade_id)
  }
}

// A sale that was read from a form has one of another's families just if they share some weight.
proof fn overlaps_as_typed(
  form: Form,
  a: SaleForm,
  sale: Sale,
  b: SaleForm,
  db: State,
  load_id: Int,
  today: time.Date,
) {
  require a.gives(form.lines, sale, db, load_id, today)
  claim if form.shares_weight(a, b, db, load_id) {
    sale.lines.any(line => b.family_ids.has(line.family_id))
  }

  claim if sale.lines.any(line => b.family_ids.has(line.family_id)) {
    form.shares_weight(a, b, db, load_id)
  }
}

spec fn shares_no_family(a: Sale, b: Sale) -> Bool {
  every x in a.lines {
    every y in b.lines { x.family_id != y.family_id }
  }
}

// Whether something was weighed in or out of a family that's ticked for both.
spec fn Form.shares_weight(self, a: SaleForm, b: SaleForm, db: State, load_id: Int) -> Bool {
  any line in @lines {
    is_among(db, a.family_ids, line.grade_id)
      and is_among(db, b.family_ids, line.grade_id)
      and line.is_weighed(db, load_id)
  }
}

// The first sale's date is the load's, and a load isn't weighed before it's sent.
spec fn SaleForm.fits_beside(self, others: [Sale], today: time.Date) -> Bool {
  every other in others {
    (other.number != 1 or other.sold_on <= today)
      and other.lines.all(line => not @family_ids.has(line.family_id))
  }
}

spec fn Form.is_saved_in(self, load: state.Load, db: State) -> Bool {
  not load.is_open and every typed in @sales {
    any sale in load.sales {
      sale.number == typed.number and typed.is_saved_as(@lines, sale, db)
    }
  }
}

spec fn Form.is_added_to(self, was: state.Load, load: state.Load, db: State) -> Bool {
  not load.is_open
    and load.sales.size == was.sales.size + 1
    and @sales[0].is_saved_as(@lines, load.sales[was.sales.size], db)
}

// Whether each sale that has just been saved has the usual prices as they are now.
spec fn goes_by_price_list(was: state.Load, saved: state.Load, db: State) -> Bool {
  every sale in saved.sales {
    (not was.is_open and was.sales.has(sale)) or has_usual_prices(sale.lines, db.grades)
  }
}

proof fn same_figures_are_as_typed(form: [BuyerLine], a: [Line], b: [Line]) {
  require is_saved_as(form, b),
    a.map(it => Line { ..it, usual_price: 0 }) == b.map(it => Line { ..it, usual_price: 0 })
  claim is_saved_as(form, a)

  prove a.size == b.size
  prove every i in 0..a.size {
    Line { ..a[i], usual_price: 0 } == Line { ..b[i], usual_price: 0 }
  }
}

spec fn SaleForm.is_valid(
  self,
  form: [BuyerLine],
  db: State,
  load_id: Int,
  today: time.Date,
) -> Bool {
  ticked = @ticked(form, db)
  @sold_on <= today
    and is_after_sheets(@sold_on, db, load_id)
    and form.all_distinct(typed => typed.grade_id)
    and form.all(typed => db.grades.row(typed.grade_id) is not none)
    and is_complete(ticked, @family_ids, db, load_id)
    and ticked.any(line => line.is_weighed(db, load_id))
    and is_priced_fairly(ticked, db, load_id)
}

spec fn SaleForm.is_saved_as(self, form: [BuyerLine], saved: Sale, db: State) -> Bool {
  saved.buyer == @buyer
    and saved.sold_on == @sold_on
    and is_saved_as(@ticked(form, db), saved.lines)
}

spec fn SaleForm.ticked(self, form: [BuyerLine], db: State) -> List<BuyerLine> {
  form.filter(line => is_among(db, @family_ids, line.grade_id))
}

spec fn is_among(db: State, family_ids: [Int], grade_id: Int) -> Bool {
  db.grades.row(grade_id) is some(grade) and family_ids.has(grade.family_id)
}

spec fn is_after_sheets(day: time.Date, db: State, load_id: Int) -> Bool {
  every (_, row) in state.bundled_in(db.sheets, load_id) {
    state.sheet_in(row) is some(sheet) and sheet.collection.collected_on <= day
  }
}

// Whether the load has sheets, and the form has a figure for each grade of these families on them.
spec fn is_complete(form: [BuyerLine], family_ids: [Int], db: State, load_id: Int) -> Bool {
  weights = state.weights_in(db.sheets, load_id)
  not weights.is_empty() and every it in weights {
    if is_among(db, family_ids, it.grade_id) {
      form.any(typed => typed.grade_id == it.grade_id and typed.weight is not none)
    }
  }
}

spec fn BuyerLine.is_weighed(self, db: State, load_id: Int) -> Bool {
  state.grams_of(state.weights_in(db.sheets, load_id), @grade_id) > 0 or (@weight?.grams else 0) > 0
}

// Whether no collected grade that the buyer took none of is priced below a grade of its family that
// has a surplus and a lower usual price.
spec fn is_priced_fairly(form: [BuyerLine], db: State, load_id: Int) -> Bool {
  weights = state.weights_in(db.sheets, load_id)
  not any unsold in form {
    any over in form {
      state.grams_of(weights, unsold.grade_id) > 0
        and (unsold.weight?.grams else 0) == 0
        and (over.weight?.grams else 0) > state.grams_of(weights, over.grade_id)
        and unsold.price < over.price
        and db.grades.row(unsold.grade_id) is some(dearer)
        and db.grades.row(over.grade_id) is some(cheaper)
        and cheaper.family_id == dearer.family_id
        and cheaper.price < dearer.price
    }
  }
}

// The lines that are read from a form have fair prices just if the form does.
proof fn lines_are_priced_as_typed(form: [BuyerLine], lines: [Line], db: State, load_id: Int) {
  require form.all_distinct(typed => typed.grade_id),
    is_saved_as(form, lines),
    has_usual_prices(lines, db.grades)
  require state.are_lines_for(lines, state.weights_in(db.sheets, load_id), db.grades)
  claim if has_fair_prices(lines) { is_priced_fairly(form, db, load_id) }
  claim if is_priced_fairly(form, db, load_id) { has_fair_prices(lines) }
}

// Whether every line has the weight and the price that were typed, and no weight is left out.
spec fn is_saved_as(form: [BuyerLine], lines: [Line]) -> Bool {
  lines.all(line => form.any(typed => typed.matches(line)))
    and form.all(
      typed => (typed.weight?.grams else 0) == 0 or lines.any(line => typed.matches(line))
    )
}

spec fn BuyerLine.matches(self, line: Line) -> Bool {
  line.grade_id == @grade_id
    and line.price == @price
    and line.weighed_out == (@weight?.grams else 0)
}
