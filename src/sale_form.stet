// Reading sales from a form, and filling one in.
part of weighing

// ## Reading what was typed

fn read_sales(db: State, coordinator: Member, id: Int, form: Form, today: time.Date) -> List<Sale> {
  proved require coordinator.is_coordinator
  claim succeeds == form.is_valid([], db, id, today)
  claim if succeeds {
    result.size == form.sales.size
      and state.are_apart(result)
      and every i in 0..result.size { form.sales[i].gives(form.lines, result[i], db, id, today) }
  }

  var sales = List<Sale>()
  for done, typed in form.sales {
    invariant sales.size == done and state.are_apart(sales)
    invariant every i in 0..done {
      form.sales[i].gives(form.lines, sales[i], db, id, today)
        and form.is_valid_at(i, [], db, id, today)
    }

    prove every i in 0..done {
      form.shares_weight(form.sales[i], typed, db, id)
        == sales[i].lines.any(line => typed.family_ids.has(line.family_id))
    } by {
      overlaps_as_typed(form, form.sales[i], sales[i], typed, db, id, today)
    }

    prove form.is_valid_at(done, [], db, id, today)
      == (typed.is_valid(form.lines, db, id, today) and typed.fits_beside(sales, today))
    sales.push(read_sale(db, coordinator, id, typed, form.lines, sales, today))
  }

  sales
}

// `others` are the load's other sales.
fn read_sale(
  db: State,
  coordinator: Member,
  id: Int,
  typed: SaleForm,
  form: [BuyerLine],
  others: [Sale],
  today: time.Date,
) -> Sale {
  proved require coordinator.is_coordinator
  claim succeeds == (typed.is_valid(form, db, id, today) and typed.fits_beside(others, today))
  claim if succeeds { typed.gives(form, result, db, id, today) }
  claim if succeeds { others.all(other => shares_no_family(other, result)) }

  sale = read_at_any_prices(db, coordinator, id, typed, form, others, today)
  check_prices(db, sale.lines)
  sale
}

fn read_at_any_prices(
  db: State,
  coordinator: Member,
  id: Int,
  typed: SaleForm,
  form: [BuyerLine],
  others: [Sale],
  today: time.Date,
) -> Sale {
  proved require coordinator.is_coordinator
  claim succeeds == (typed.is_filled_in(form, db, id, today) and typed.fits_beside(others, today))
  claim if succeeds { typed.is_read_as(form, result, db, id) }
  claim if succeeds { others.all(other => shares_no_family(other, result)) }
  claim if succeeds {
    has_fair_prices(result.lines) == is_priced_fairly(typed.ticked(form, db), db, id)
  }

  SaleForm { number, buyer, sold_on, family_ids } = typed
  is_load_ahead = (number == first_sale_number and sold_on > today)
    or others.any(it => it.is_first() and it.sold_on > today)
  if is_load_ahead {
    fail calls.invalid(
      "This load is dated after today, so it can't have been weighed. Check its date."
    )
  }

  if sold_on > today {
    fail calls.invalid(`The sale to {buyer} is dated after today. Check its date.`)
      .with_value("buyer", buyer)
  }

  check_after_sheets(db, coordinator, id, typed)
  check_unsold(db, family_ids, others)
  materials.check_grades(db, form.map(line => line.grade_id))
  ticked = form.filter(line => is_ticked(db, family_ids, line.grade_id))
  prove identical(ticked, typed.ticked(form, db))
  lines = read_lines(db, coordinator, id, family_ids, ticked)
  prove if lines.first() is some(first) {
    ticked.any(line => line.matches(first) and line.is_weighed(db, id))
  }

  proof lines_are_priced_as_typed(ticked, lines, db, id)
  if lines.is_empty() {
    fail calls.invalid(
      `The sale to {buyer} has nothing weighed in or out. Tick a family that it covers.`
    ).with_value("buyer", buyer)
  }

  Sale { number, buyer, sold_on, lines }
}

fn is_ticked(db: State, family_ids: [Int], grade_id: Int) -> Bool {
  family_ids.has(db.grade(grade_id).family_id)
}

fn check_after_sheets(db: State, coordinator: Member, id: Int, typed: SaleForm) {
  proved require coordinator.is_coordinator
  claim succeeds == is_after_sheets(typed.sold_on, db, id)

  for found in access.sheets_in_load(db, coordinator, id) {
    if found.sheet.is_too_late_for(typed.sold_on) {
      fail calls.invalid(`The sale to {buyer} is dated before sheet {sheet} was collected.`)
        .with_value("buyer", typed.buyer)
        .with_value("sheet", "{found.id}")
    }
  }
}

fn check_unsold(db: State, family_ids: [Int], others: [Sale]) {
  claim succeeds == others.all(other => other.lines.all(line => not family_ids.has(line.family_id)))

  for other in others {
    taken = other.lines.first_where(line => family_ids.has(line.family_id)) else continue
    family = db.families.get(taken.family_id) else panic("no family is ever removed")
    fail calls.invalid(`{family} is already in the sale to {buyer}, and can't be in two.`)
      .with_value("family", family.name)
      .with_value("buyer", other.buyer)
  }
}

// What was weighed in comes from the load's sheets, whatever the form says.
fn read_lines(
  db: State,
  coordinator: Member,
  id: Int,
  family_ids: [Int],
  form: [BuyerLine],
) -> List<Line> {
  spec weights = state.weights_in(db.sheets, id)
  proved require form.all_distinct(line => line.grade_id)
  proved require form.all(
    line => db.grades.row(line.grade_id) is some(grade) and family_ids.has(grade.family_id)
  )
  claim succeeds == is_complete(form, family_ids, db, id)
  claim if succeeds { is_saved_as(form, result) }
  claim if succeeds {
    has_weighed_lines(form, result, db, id) and result.all(line => family_ids.has(line.family_id))
  }

  claim if succeeds { state.are_lines_for(result, weights, db.grades) }
  claim if succeeds { has_usual_prices(result, db.grades) }

  collected = access.collected(db, coordinator, id)
  prove if weights.first() is some(first) { collected.has(first.grade_id) }
  if collected.is_empty() { fail calls.invalid("This load has no sheets.") }
  for grade_id, _ in collected {
    invariant every other, _ in collected {
      _rest.has(other)
        or (db.grades.row(other) is some(grade)
          and (not family_ids.has(grade.family_id)
            or form.any(line => line.grade_id == other and line.weight is not none)))
    }

    if is_ticked(db, family_ids, grade_id)
        and not form.any(line => line.grade_id == grade_id and line.weight is not none) {
      fail calls.invalid(`Enter the buyer's weight for {grade}, even if it's 0.`)
        .with_value("grade", db.grade(grade_id).name)
    }
  }

  lines = form.map(line => Line {
    grade_id: line.grade_id,
    family_id: db.grade(line.grade_id).family_id,
    price: line.price,
    usual_price: db.grade(line.grade_id).price,
    weighed_in: collected.get(line.grade_id) else 0,
    weighed_out: line.weight?.grams else 0,
  })

  prove every weight in weights {
    collected.has(weight.grade_id) and state.grams_of(weights, weight.grade_id) >= weight.grams
  }

  prove every weight in weights {
    if is_among(db, family_ids, weight.grade_id) {
      lines.any(line => line.grade_id == weight.grade_id and line.weighed_in >= weight.grams)
    }
  }

  prove has_usual_prices(lines, db.grades)
  prove state.are_lines_for(lines, weights, db.grades)
  used = lines.filter(line => line.weighed_in > 0 or line.weighed_out > 0)
  prove state.are_lines_for(used, weights, db.grades)
  prove is_saved_as(form, lines)
  prove is_saved_as(form, used)
  prove has_weighed_lines(form, used, db, id)
  used.sorted_by(line => line.grade_id)
}

// A receipt has no price for a grade that the buyer took none of. If too low a one were entered,
// what was bought as a usually cheaper grade would be called lost.
fn check_prices(db: State, lines: [Line]) {
  claim succeeds == has_fair_prices(lines)

  for done, untaken in lines {
    invariant every line in lines[..done] { lines.all(other => not is_underpriced(line, other)) }

    if untaken.weighed_in == 0 or untaken.weighed_out > 0 { continue }
    above = lines.filter(it => {
      it.family_id == untaken.family_id
        and it.weighed_out > it.weighed_in
        and it.usual_price < untaken.usual_price
        and it.price > untaken.price
    })

    // Naming the best-paid one means that one correction is enough.
    surplus = above.max_by(it => it.price) else continue
    fail calls.invalid(
      `The buyer took no {grade}, but more {other} than we weighed. What would {grade} have fetched? Its usual price is Rp{price} per kg, and here it can't be priced below {other}.`
    )
      .with_value("grade", db.grade(untaken.grade_id).name)
      .with_value("other", db.grade(surplus.grade_id).name)
      .with_value("price", untaken.usual_price.with_commas())
  }
}

// ## The forms as they open

// The form that corrects one sale of a weighed load, or closes a reopened one.
fn saved_sales_form(
  db: State,
  coordinator: Member,
  id: Int,
  load: state.Load,
  number: Int,
) -> Form {
  claim succeeds == (load.stage() is :reopened or load.sales.any(it => it.number == number))
  claim if succeeds {
    numbers_in(result) == if load.is_open { load.sales.map(it => it.number) } else { [number] }
  }

  saved: List<Sale> = match load.stage() {
    :unweighed => fail other_sales()
    :weighed => [find_sale(load, number)]
    :reopened => load.sales
  }

  sales = saved.map(sale => SaleForm {
    number: sale.number,
    buyer: sale.buyer,
    sold_on: sale.sold_on,
    family_ids: sale.family_ids(),
  })

  Form { sales, lines: lines_for(db, coordinator, id, saved.flat_map(sale => sale.lines)) }
}

// The form for a new sale follows the load's buyer and date only until those are a saved sale's,
// and then keeps the `start` that it had. So nothing on it depends on what has been sold, and two
// people can each enter a sale at once.
fn new_sale_form(
  db: State,
  coordinator: Member,
  id: Int,
  load: state.Load,
  start: SaleForm,
) -> Form {
  sale = if load.stage() is :unweighed { blank_sale(load) } else { start }
  Form { sales: [sale], lines: lines_for(db, coordinator, id, []) }
}

// The page ticks the families, and the sale only gets its number for good when it's saved.
fn blank_sale(load: state.Load) -> SaleForm {
  SaleForm { number: next_number(load), buyer: load.buyer, sold_on: load.sent_on, family_ids: [] }
}

// Starts from a grade's last figures, if it has any, and otherwise from its usual price.
fn lines_for(db: State, coordinator: Member, id: Int, last_lines: [Line]) -> List<BuyerLine> {
  collected = access.collected(db, coordinator, id)
  access.grades(db, coordinator).map((grade_id, grade) => {
    last = last_lines.first_where(line => line.grade_id == grade_id)
    BuyerLine {
      grade_id,
      weighed_in: collected.get(grade_id) else 0,
      weight: if last is some(line) { Kilograms { grams: line.weighed_out } } else { none },
      price: last?.price else grade.price,
    }
  })
}
