// A coordinator enters the weights and prices from the buyer's receipt.
import calls { Edit, Seen }
import server/backend { Staff, Tx }
import ../share/comparison { Line, have_same_figures }
import ../share/sales { Sale }
import ../share/values { Kilograms, LoadWeight, Price }
import ./access { Member }
import ./dates
import ./loads { Load }
import ./materials
import ./state { State }

// The form has a line for every grade, since a buyer may find one that nobody collected. Nobody
// types `weighed_in`. It's here so that a save is stopped if the load's sheets have changed.
pub data BuyerLine { key grade_id: Int, weighed_in: Size, weight: LoadWeight?, price: Price }

export query saved_form(staff: Staff, db: State, id: Int) -> List<BuyerLine> {
  form_for(db, access.coordinator(staff), id)
}

// This closes an open load, or corrects a weighed one.
export mutation save(
  staff: Staff,
  edit db: State,
  edit tx: Tx,
  id: Int,
  change: Edit<List<BuyerLine>>,
) -> List<BuyerLine> {
  // `over` returns what was typed, unless the load has changed since the form was opened.
  claim if form_for(old db, access.coordinator(staff), id) returns current {
    if change.over(current) returns typed {
      is_sent = (old db).loads.row(id) is some(was) and was.sent_on <= dates.today(tx.now)
      succeeds
          == (is_sent and is_complete(typed, old db, id) and is_priced_fairly(typed, old db, id))
        and (fails
          or (db.loads.row(id) is some(saved)
            and not saved.is_open
            and is_saved_as(typed, saved.sales[0].lines)))
    }
  }

  // Any lines that it saves go by the price list as it is now.
  claim if succeeds and (old db).loads.row(id) is some(was) and db.loads.row(id) is some(saved) {
    every sale in saved.sales {
      was.counted_sales().has(sale) or has_usual_prices(sale.lines, db)
    }
  }

  coordinator = access.coordinator(staff)
  load = access.load(db, coordinator, id)
  if load.sent_on > dates.today(tx.now) {
    fail calls.invalid(
      "This load is dated after today, so it can't have been weighed. Check its date."
    )
  }

  form = change.over(form_for(db, coordinator, id))
  lines = read_form(db, coordinator, id, form)
  proof lines_are_priced_as_typed(form, lines, db, id)
  check_prices(db, lines)

  sale = Sale { number: 1, buyer: load.buyer, sold_on: load.sent_on, lines }
  var saved = state.Load { ..load, is_open: false, sales: [sale] }
  if load.sales.is_empty() {
    saved.record(:sold(sale), tx)
  } else if load.is_open {
    saved.record(:closed_again(load.sales, [sale]), tx)
  } else if have_same_figures(load.sales[0].lines, lines) {
    return form_for(db, coordinator, id)
  } else {
    saved.record(:corrected(load.sales[0], sale), tx)
  }

  db.loads.put(id, saved)
  form_for(db, coordinator, id)
}

// For a load that turns out to have the wrong sheets in it.
export mutation reopen(staff: Staff, edit db: State, edit tx: Tx, seen: Seen<Load>) {
  (coordinator, id) = (access.coordinator(staff), seen.value.id)
  seen.check_unchanged(loads.shown(db, coordinator, id))
  var load = access.load(db, coordinator, id)
  if load.is_open { return }
  load.is_open = true
  load.record(:reopened, tx)
  db.loads.put(id, load)
}

// What was weighed in comes from the load's sheets, whatever the form says.
fn read_form(db: State, coordinator: Member, id: Int, form: [BuyerLine]) -> List<Line> {
  spec weights = state.weights_in(db.sheets, id)
  claim succeeds == is_complete(form, db, id)
  claim if succeeds { is_saved_as(form, result) }
  claim if succeeds { state.are_lines_for(result, weights, db.grades) }
  claim if succeeds { has_usual_prices(result, db) }

  collected = access.collected(db, coordinator, id)
  if collected.is_empty() { fail calls.invalid("This load has no sheets.") }
  materials.check_grades(db, form.map(line => line.grade_id))
  for grade_id, _ in collected {
    invariant every other, _ in collected {
      _rest.has(other) or form.any(line => line.grade_id == other and line.weight is not none)
    }

    if not form.any(line => line.grade_id == grade_id and line.weight is not none) {
      fail calls.invalid(`Enter the buyer's weight for {grade}, even if it's 0.`)
        .with_value("grade", db.grade(grade_id).name)
    }
  }

  lines = form.map(line => Line {
    grade_id: line.grade_id,
    family_id: db.grade(line.grade_id).family_id,
    price: line.price,
    usual_price: db.grade(line.grade_id).price,
    weighed_in: collected.get(line.grade_id) else 0,
    weighed_out: line.weight?.grams else 0,
  })

  prove every weight in weights {
    collected.has(weight.grade_id) and state.grams_of(weights, weight.grade_id) >= weight.grams
  }

  prove every weight in weights { form.any(line => line.grade_id == weight.grade_id) }
  prove every weight in weights {
    lines.any(line => line.grade_id == weight.grade_id and line.weighed_in >= weight.grams)
  }

  prove has_usual_prices(lines, db)
  prove state.are_lines_for(lines, weights, db.grades)
  used = lines.filter(line => line.weighed_in > 0 or line.weighed_out > 0)
  prove state.are_lines_for(used, weights, db.grades)
  prove is_saved_as(form, lines)
  prove is_saved_as(form, used)
  used.sorted_by(line => line.grade_id)
}

// A receipt has no price for a grade that the buyer took none of. If too low a one were entered,
// what was bought as a usually cheaper grade would be called lost.
fn check_prices(db: State, lines: [Line]) {
  claim succeeds == has_fair_prices(lines)
  claim if succeeds and has_usual_prices(lines, db) { state.has_real_losses(lines, db.grades) }

  for done, unsold in lines {
    invariant every line in lines[..done] { lines.all(other => not is_underpriced(line, other)) }

    if unsold.weighed_in == 0 or unsold.weighed_out > 0 { continue }
    above = lines.filter(it => {
      it.family_id == unsold.family_id
        and it.weighed_out > it.weighed_in
        and it.usual_price < unsold.usual_price
        and it.price > unsold.price
    })

    // Naming the best-paid one means that one correction is enough.
    surplus = above.max_by(it => it.price) else continue
    fail calls.invalid(
      `The buyer took no {grade}, but more {other} than we weighed. What would {grade} have fetched? Its usual price is Rp{price} per kg, and here it can't be priced below {other}.`
    )
      .with_value("grade", db.grade(unsold.grade_id).name)
      .with_value("other", db.grade(surplus.grade_id).name)
      .with_value("price", unsold.usual_price.with_commas())
  }
}

// Starts from the load's last figures, if it has any, and otherwise from the usual prices.
fn form_for(db: State, coordinator: Member, id: Int) -> List<BuyerLine> {
  claim succeeds == (db.loads.row(id) is not none)

  last_lines = access.load(db, coordinator, id).sales.first()?.lines else []
  collected = access.collected(db, coordinator, id)
  access.grades(db, coordinator).map((grade_id, grade) => {
    last = last_lines.first_where(line => line.grade_id == grade_id)
    BuyerLine {
      grade_id,
      weighed_in: collected.get(grade_id) else 0,
      weight: if last is some(line) { Kilograms { grams: line.weighed_out } } else { none },
      price: last?.price else grade.price,
    }
  })
}

// ## For the claims

// Whether the load has sheets, and the form has one figure for each grade that's on them.
spec fn is_complete(form: [BuyerLine], db: State, load_id: Int) -> Bool {
  weights = state.weights_in(db.sheets, load_id)
  not weights.is_empty()
    and form.all_distinct(typed => typed.grade_id)
    and form.all(typed => db.grades.row(typed.grade_id) is not none)
    and weights.all(
      it => form.any(typed => typed.grade_id == it.grade_id and typed.weight is not none)
    )
}

// Whether no collected grade that the buyer took none of is priced below a grade of its family that
// has a surplus and a lower usual price.
spec fn is_priced_fairly(form: [BuyerLine], db: State, load_id: Int) -> Bool {
  weights = state.weights_in(db.sheets, load_id)
  not any unsold in form {
    any over in form {
      state.grams_of(weights, unsold.grade_id) > 0
        and (unsold.weight?.grams else 0) == 0
        and (over.weight?.grams else 0) > state.grams_of(weights, over.grade_id)
        and unsold.price < over.price
        and db.grades.row(unsold.grade_id) is some(dearer)
        and db.grades.row(over.grade_id) is some(cheaper)
        and cheaper.family_id == dearer.family_id
        and cheaper.price < dearer.price
    }
  }
}

spec fn has_fair_prices(lines: [Line]) -> Bool {
  every line in lines { lines.all(other => not is_underpriced(line, other)) }
}

spec fn is_underpriced(unsold: Line, over: Line) -> Bool {
  unsold.weighed_in > 0
    and unsold.weighed_out == 0
    and over.family_id == unsold.family_id
    and over.weighed_out > over.weighed_in
    and over.usual_price < unsold.usual_price
    and over.price > unsold.price
}

spec fn has_usual_prices(lines: [Line], db: State) -> Bool {
  every line in lines { db.grades.row(line.grade_id)?.price == line.usual_price }
}

// The lines that are read from a form have fair prices just if the form does.
proof fn lines_are_priced_as_typed(form: [BuyerLine], lines: [Line], db: State, load_id: Int) {
  require form.all_distinct(typed => typed.grade_id),
    is_saved_as(form, lines),
    has_usual_prices(lines, db)
  require state.are_lines_for(lines, state.weights_in(db.sheets, load_id), db.grades)
  claim if has_fair_prices(lines) { is_priced_fairly(form, db, load_id) }
  claim if is_priced_fairly(form, db, load_id) { has_fair_prices(lines) }
}

// Whether every line has the weight and the price that were typed, and no weight is left out.
spec fn is_saved_as(form: [BuyerLine], lines: [Line]) -> Bool {
  lines.all(line => form.any(typed => typed.matches(line)))
    and form.all(
      typed => (typed.weight?.grams else 0) == 0 or lines.any(line => typed.matches(line))
    )
}

spec fn BuyerLine.matches(self, line: Line) -> Bool {
  line.grade_id == @grade_id
    and line.price == @price
    and line.weighed_out == (@weight?.grams else 0)
}
