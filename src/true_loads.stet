// Proves that every sale is compared with just the weights on its load's sheets, in their real
// families. That's true of a new server, and every change keeps it true. None of this runs.
part of state

pub spec fn State.has_true_loads(self) -> Bool {
  every id: Int { @is_true_load(id) }
}

pub proof fn new_state_has_true_loads() { claim State {}.has_true_loads() }

// `State.rules` has this proved of every mutation.
spec fn keeps_loads_true(before: State, after: State) -> Bool {
  every id: Int {
    every sale in sales_of(after.loads.row(id)) {
      (has_counted(before.loads.row(id), sale.lines) and leaves_alone(before, after, id))
        or after.is_true_sale(id, sale.lines)
    }
  }
}

pub proof fn loads_stay_true(before: State, after: State) {
  claim if before.has_true_loads() and keeps_loads_true(before, after) { after.has_true_loads() }

  prove every id: Int {
    every sale in sales_of(before.loads.row(id)) {
      if before.is_true_sale(id, sale.lines) and leaves_alone(before, after, id) {
        after.is_true_sale(id, sale.lines)
      }
    }
  } by {
    has_same_weights(before, after, id)
  }
}

pub proof fn sales_are_true(db: State, id: Int, load: Load) {
  require db.has_true_loads(), identical(db.loads.row(id), some(load)), not load.is_open
  claim every sale in load.sales {
    are_lines_for(sale.lines, weights_in(db.sheets, id), db.grades)
  }

  prove db.is_true_load(id)
}

spec fn State.is_true_load(self, id: Int) -> Bool {
  every sale in sales_of(@loads.row(id)) { @is_true_sale(id, sale.lines) }
}

spec fn State.is_true_sale(self, load_id: Int, lines: [Line]) -> Bool {
  opaque

  are_lines_for(lines, weights_in(@sheets, load_id), @grades)
}

// ## What's on a load's sheets

pub spec fn bundled_in(sheets: Sheets, load_id: Int) -> List<(Int, Private<Sheet>)> {
  sheets.entries().filter(((_, row)) => load_of(row) == load_id)
}

// Every weight on every sheet of a load.
pub spec fn weights_in(sheets: Sheets, load_id: Int) -> List<Weight> {
  bundled_in(sheets, load_id).flat_map(((_, row)) => weights_on(row))
}

pub spec fn grams_of(weights: [Weight], grade_id: Int) -> Int {
  weights.sum(it => if it.grade_id == grade_id { it.grams } else { 0 })
}

// Whether the lines cover whole families, with one for each grade, which has its real family and
// its weight on the sheets.
pub spec fn are_lines_for(
  lines: [Line],
  weights: [Weight],
  grades: store.Table<Int, Grade>,
) -> Bool {
  lines.all_distinct(line => line.grade_id)
    and weights.all(it => it.grams == 0 or is_in_or_left_out(it.grade_id, lines, grades))
    and every line in lines {
      grades.row(line.grade_id)?.family_id == line.family_id
        and line.weighed_in == grams_of(weights, line.grade_id)
    }
}

// ## A load whose sheets a change doesn't touch

spec fn has_same_sheets(before: State, after: State, load_id: Int) -> Bool {
  every id: Int {
    (old_row, new_row) = (before.sheets.row(id), after.sheets.row(id))
    if load_of(old_row) == load_id or load_of(new_row) == load_id { identical(old_row, new_row) }
  }
}

spec fn leaves_alone(before: State, after: State, load_id: Int) -> Bool {
  has_same_sheets(before, after, load_id) and every id: Int {
    if before.grades.row(id) is some(grade) { after.grades.row(id)?.family_id == grade.family_id }
  }
}

proof fn has_same_weights(before: State, after: State, load_id: Int) {
  require has_same_sheets(before, after, load_id)
  claim identical(weights_in(before.sheets, load_id), weights_in(after.sheets, load_id))

  same_members_sorted(
    bundled_in(before.sheets, load_id),
    bundled_in(after.sheets, load_id),
    (a, b) => a.0 < b.0,
  )
}
