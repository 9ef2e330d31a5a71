// What the claims about entering a sale mean, and what their proofs need.
part of weighing

// Whether each of the form's sales is valid, and shares no family with another, whether that's on
// the form or not.
spec fn Form.is_valid(self, others: [Sale], db: State, load_id: Int, today: time.Date) -> Bool {
  every i in 0..@sales.size { @is_valid_at(i, others, db, load_id, today) }
}

spec fn Form.is_valid_at(
  self,
  i: Int,
  others: [Sale],
  db: State,
  load_id: Int,
  today: time.Date,
) -> Bool {
  @sales[i].is_valid(@lines, db, load_id, today)
    and @sales[i].fits_beside(others, today)
    and every j in 0..i { not @shares_weight(@sales[j], @sales[i], db, load_id) }
}

// A correction's prices are only tested if its grades, weights or prices aren't the sale's own.
spec fn Form.is_valid_correction(
  self,
  load: state.Load,
  db: State,
  load_id: Int,
  today: time.Date,
) -> Bool {
  typed = @sales[0]
  ticked = typed.ticked(@lines, db)
  typed.is_filled_in(@lines, db, load_id, today)
    and typed.fits_beside(others_than(load, typed.number), today)
    and (is_priced_fairly(ticked, db, load_id)
      or (load.sales.first_where(it => it.number == typed.number) is some(earlier)
        and repeats(ticked, earlier.lines, db, load_id)))
}

// Whether these lines have just the grades, weights and prices that are on the form and the sheets.
spec fn repeats(form: [BuyerLine], lines: [Line], db: State, load_id: Int) -> Bool {
  is_saved_as(form, lines) and has_weighed_lines(form, lines, db, load_id) and every line in lines {
    db.grades.row(line.grade_id)?.family_id == line.family_id
      and line.weighed_in == state.grams_of(state.weights_in(db.sheets, load_id), line.grade_id)
  }
}

// The lines that are read from a form are the same receipt as others just if the form repeats
// those.
proof fn same_receipt_is_repeated(
  form: [BuyerLine],
  earlier: [Line],
  lines: [Line],
  db: State,
  load_id: Int,
) {
  require form.all_distinct(typed => typed.grade_id), repeats(form, lines, db, load_id)
  claim if are_same_receipt(earlier, lines) { repeats(form, earlier, db, load_id) }
  claim if repeats(form, earlier, db, load_id) { are_same_receipt(earlier, lines) }
}

// Whether this is the sale that was typed, and is fit to be saved.
spec fn SaleForm.gives(
  self,
  form: [BuyerLine],
  sale: Sale,
  db: State,
  load_id: Int,
  today: time.Date,
) -> Bool {
  @is_read_as(form, sale, db, load_id) and state.is_fit_to_save(sale, db, load_id, today)
}

// Whether this is the sale that was typed, with the sheets' weights and today's usual prices.
spec fn SaleForm.is_read_as(self, form: [BuyerLine], sale: Sale, db: State, load_id: Int) -> Bool {
  sale.number == @number
    and @is_saved_as(form, sale, db)
    and has_weighed_lines(@ticked(form, db), sale.lines, db, load_id)
    and not sale.lines.is_empty()
    and state.are_lines_for(sale.lines, state.weights_in(db.sheets, load_id), db.grades)
    and has_usual_prices(sale.lines, db.grades)
    and sale.lines.all(line => @family_ids.has(line.family_id))
}

// Whether there's a line for just those grades that were weighed in or out.
spec fn has_weighed_lines(form: [BuyerLine], lines: [Line], db: State, load_id: Int) -> Bool {
  every typed in form {
    typed.is_weighed(db, load_id) == lines.any(line => line.grade_id == typed.grade_id)
  }
}

// A sale that was read from a form has one of another's families just if they share some weight.
proof fn overlaps_as_typed(
  form: Form,
  a: SaleForm,
  sale: Sale,
  b: SaleForm,
  db: State,
  load_id: Int,
  today: time.Date,
) {
  require a.gives(form.lines, sale, db, load_id, today)
  claim if form.shares_weight(a, b, db, load_id) {
    sale.lines.any(line => b.family_ids.has(line.family_id))
  }

  claim if sale.lines.any(line => b.family_ids.has(line.family_id)) {
    form.shares_weight(a, b, db, load_id)
  }
}

spec fn shares_no_family(a: Sale, b: Sale) -> Bool {
  every x in a.lines {
    every y in b.lines { x.family_id != y.family_id }
  }
}

// Whether something was weighed in or out of a family that's ticked for both.
spec fn Form.shares_weight(self, a: SaleForm, b: SaleForm, db: State, load_id: Int) -> Bool {
  any line in @lines {
    is_among(db, a.family_ids, line.grade_id)
      and is_among(db, b.family_ids, line.grade_id)
      and line.is_weighed(db, load_id)
  }
}

// The first sale's date is the load's, and a load isn't weighed before it's sent.
spec fn SaleForm.fits_beside(self, others: [Sale], today: time.Date) -> Bool {
  every other in others {
    (other.number != 1 or other.sold_on <= today)
      and other.lines.all(line => not @family_ids.has(line.family_id))
  }
}

spec fn Form.is_saved_in(self, load: state.Load, db: State) -> Bool {
  not load.is_open and every typed in @sales {
    any sale in load.sales {
      sale.number == typed.number and typed.is_saved_as(@lines, sale, db)
    }
  }
}

// Whether each sale that isn't on the form is just as it was.
spec fn Form.leaves_the_rest(self, was: state.Load, load: state.Load) -> Bool {
  every sale in was.sales { numbers_in(self).has(sale.number) or load.sales.has(sale) }
}

spec fn Form.is_added_to(self, was: state.Load, load: state.Load, db: State) -> Bool {
  not load.is_open
    and load.sales.size == was.sales.size + 1
    and @sales[0].is_saved_as(@lines, load.sales[was.sales.size], db)
}

// Whether each sale either counted already with just these lines, or has today's usual prices.
spec fn goes_by_price_list(was: state.Load, saved: state.Load, db: State) -> Bool {
  every sale in saved.sales {
    was.counted_sales().any(it => it.number == sale.number and it.lines == sale.lines)
      or has_usual_prices(sale.lines, db.grades)
  }
}

spec fn SaleForm.is_valid(
  self,
  form: [BuyerLine],
  db: State,
  load_id: Int,
  today: time.Date,
) -> Bool {
  @is_filled_in(form, db, load_id, today) and is_priced_fairly(@ticked(form, db), db, load_id)
}

spec fn SaleForm.is_filled_in(
  self,
  form: [BuyerLine],
  db: State,
  load_id: Int,
  today: time.Date,
) -> Bool {
  ticked = @ticked(form, db)
  @sold_on <= today
    and is_after_sheets(@sold_on, db, load_id)
    and form.all_distinct(typed => typed.grade_id)
    and form.all(typed => db.grades.row(typed.grade_id) is not none)
    and is_complete(ticked, @family_ids, db, load_id)
    and ticked.any(line => line.is_weighed(db, load_id))
}

spec fn SaleForm.is_saved_as(self, form: [BuyerLine], saved: Sale, db: State) -> Bool {
  saved.buyer == @buyer
    and saved.sold_on == @sold_on
    and is_saved_as(@ticked(form, db), saved.lines)
}

spec fn SaleForm.ticked(self, form: [BuyerLine], db: State) -> List<BuyerLine> {
  form.filter(line => is_among(db, @family_ids, line.grade_id))
}

spec fn is_among(db: State, family_ids: [Int], grade_id: Int) -> Bool {
  db.grades.row(grade_id) is some(grade) and family_ids.has(grade.family_id)
}

spec fn is_after_sheets(day: time.Date, db: State, load_id: Int) -> Bool {
  every (_, row) in state.bundled_in(db.sheets, load_id) {
    state.sheet_in(row) is some(sheet) and sheet.collection.collected_on <= day
  }
}

// Whether the load has sheets, and the form has a figure for each grade of these families on them.
spec fn is_complete(form: [BuyerLine], family_ids: [Int], db: State, load_id: Int) -> Bool {
  weights = state.weights_in(db.sheets, load_id)
  not weights.is_empty() and every it in weights {
    if is_among(db, family_ids, it.grade_id) {
      form.any(typed => typed.grade_id == it.grade_id and typed.weight is not none)
    }
  }
}

spec fn BuyerLine.is_weighed(self, db: State, load_id: Int) -> Bool {
  state.grams_of(state.weights_in(db.sheets, load_id), @grade_id) > 0 or (@weight?.grams else 0) > 0
}

// Whether no collected grade that the buyer took none of is priced below a grade of its family that
// has a surplus and a lower usual price.
spec fn is_priced_fairly(form: [BuyerLine], db: State, load_id: Int) -> Bool {
  weights = state.weights_in(db.sheets, load_id)
  not any untaken in form {
    any over in form {
      state.grams_of(weights, untaken.grade_id) > 0
        and (untaken.weight?.grams else 0) == 0
        and (over.weight?.grams else 0) > state.grams_of(weights, over.grade_id)
        and untaken.price < over.price
        and db.grades.row(untaken.grade_id) is some(dearer)
        and db.grades.row(over.grade_id) is some(cheaper)
        and cheaper.family_id == dearer.family_id
        and cheaper.price < dearer.price
    }
  }
}

// The lines that are read from a form have fair prices just if the form does.
proof fn lines_are_priced_as_typed(form: [BuyerLine], lines: [Line], db: State, load_id: Int) {
  require form.all_distinct(typed => typed.grade_id),
    is_saved_as(form, lines),
    has_usual_prices(lines, db.grades)
  require state.are_lines_for(lines, state.weights_in(db.sheets, load_id), db.grades)
  claim if has_fair_prices(lines) { is_priced_fairly(form, db, load_id) }
  claim if is_priced_fairly(form, db, load_id) { has_fair_prices(lines) }
}

// Whether every line has the weight and the price that were typed, and no weight is left out.
spec fn is_saved_as(form: [BuyerLine], lines: [Line]) -> Bool {
  lines.all(line => form.any(typed => typed.matches(line)))
    and form.all(
      typed => (typed.weight?.grams else 0) == 0 or lines.any(line => typed.matches(line))
    )
}

spec fn BuyerLine.matches(self, line: Line) -> Bool {
  line.grade_id == @grade_id
    and line.price == @price
    and line.weighed_out == (@weight?.grams else 0)
}
