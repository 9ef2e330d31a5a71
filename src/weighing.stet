// A coordinator enters the weights and prices from the buyer's receipt.
import calls { Edit, Seen }
import server/backend { Now, Staff }
import ../share/comparison { Line }
import ../share/values { Kilograms, LoadWeight, Price }
import ./access { Member }
import ./loads { Load }
import ./materials
import ./state { Receipt, State }

// The form has a line for every grade, since a buyer may find one that nobody collected. Nobody
// types `weighed_in`. It's here so that a save is stopped if the load's sheets have changed.
pub data BuyerLine { key grade_id: Int, weighed_in: Size, weight: LoadWeight?, price: Price }

export query saved_form(staff: Staff, db: State, id: Int) -> List<BuyerLine> {
  form_for(db, access.coordinator(staff), id)
}

// This closes an open load, or corrects a weighed one.
export mutation save(
  staff: Staff,
  edit db: State,
  now: Now,
  id: Int,
  change: Edit<List<BuyerLine>>,
) -> List<BuyerLine> {
  coordinator = access.coordinator(staff)
  load = access.load(db, coordinator, id)
  form = change.over(form_for(db, coordinator, id))
  lines = read_form(db, coordinator, id, form)

  var receipts = copy load.receipts
  if receipts.last()?.lines != lines {
    receipts.push(Receipt { lines, entered_by: staff.id, entered_at: now })
  }

  db.loads.put(id, state.Load { ..load, is_open: false, receipts })
  form_for(db, coordinator, id)
}

// For a load that turns out to have the wrong sheets in it.
export mutation reopen(staff: Staff, edit db: State, seen: Seen<Load>) {
  (coordinator, id) = (access.coordinator(staff), seen.value.id)
  seen.check_unchanged(loads.shown(db, coordinator, id))
  db.loads.put(id, state.Load { ..access.load(db, coordinator, id), is_open: true })
}

// What was weighed in comes from the load's sheets, whatever the form says.
fn read_form(db: State, coordinator: Member, id: Int, form: [BuyerLine]) -> List<Line> {
  spec weights = state.weights_in(db.sheets, id)
  claim if succeeds { state.are_lines_for(result, weights, db.grades) }

  collected = access.collected(db, coordinator, id)
  if collected.is_empty() { fail calls.invalid("This load has no sheets.") }
  materials.check_grades(db, form.map(line => line.grade_id))
  for grade_id, _ in collected {
    invariant every other, _ in collected {
      _rest.has(other) or form.any(line => line.grade_id == other and line.weight is not none)
    }

    if not form.any(line => line.grade_id == grade_id and line.weight is not none) {
      fail calls.invalid(`Enter the buyer's weight for {grade}, even if it's 0.`)
        .with_value("grade", db.grade(grade_id).name)
    }
  }

  lines = form.map(line => Line {
    grade_id: line.grade_id,
    family_id: db.grade(line.grade_id).family_id,
    price: line.price,
    weighed_in: collected.get(line.grade_id) else 0,
    weighed_out: line.weight?.grams else 0,
  })

  prove every weight in weights {
    collected.has(weight.grade_id) and state.grams_of(weights, weight.grade_id) >= weight.grams
  }

  prove every weight in weights { form.any(line => line.grade_id == weight.grade_id) }
  prove every weight in weights {
    lines.any(line => line.grade_id == weight.grade_id and line.weighed_in >= weight.grams)
  }

  prove state.are_lines_for(lines, weights, db.grades)
  used = lines.filter(line => line.weighed_in > 0 or line.weighed_out > 0)
  prove state.are_lines_for(used, weights, db.grades)
  used.sorted_by(line => line.grade_id)
}

// Starts from the load's last receipt, if it has one, and otherwise from the usual prices.
fn form_for(db: State, coordinator: Member, id: Int) -> List<BuyerLine> {
  last_lines = access.load(db, coordinator, id).receipts.last()?.lines else []
  collected = access.collected(db, coordinator, id)
  access.grades(db, coordinator).map((grade_id, grade) => {
    last = last_lines.first_where(line => line.grade_id == grade_id)
    BuyerLine {
      grade_id,
      weighed_in: collected.get(grade_id) else 0,
      weight: if last is some(line) { Kilograms { grams: line.weighed_out } } else { none },
      price: last?.price else grade.price,
    }
  })
}
