// The lemmas that prove the last line of a load's places to be the sum of its sheets, and the
// load's own figures.
part of places

// Whether the figures are worked out from a load's grams of each grade.
spec fn Valuation.is_tallied(
  self,
  figures: Figures,
  sheet_count: Int,
  collected: Map<Int, Size>,
) -> Bool {
  every figure: Figure {
    figure.of(figures)
      == figure.of_count(sheet_count)
        + collected.entry_list().sum(it => it.value * @per_gram(figure, it.key))
  }
}

// The code pools the sheets' weights before it values them, and the claims value each sheet.
proof fn adds_sheet_by_sheet<T: Exact>(
  valuation: Valuation,
  sheets: [T],
  weights_of: fn(T) -> List<Weight>,
) {
  claim every figure: Figure {
    figure.of_count(sheets.size) + valuation.in_weights(figure, sheets.flat_map(weights_of))
      == sheets.sum(it => valuation.on_sheet(figure, weights_of(it)))
  } by {
    sums.sum_of_parts(sheets, weights_of, it => it.grams * valuation.per_gram(figure, it.grade_id))
  }
}

// The total comes from the load's tally, since that's all that a volunteer may see. It's still the
// sum of every sheet, which is why the rows can add up to it.
proof fn total_has_every_sheet(
  valuation: Valuation,
  db: State,
  id: Int,
  collected: Map<Int, Size>,
  total: Figures,
) {
  spec stored = state.bundled_in(db.sheets, id)
  spec weights = state.weights_in(db.sheets, id)
  spec entries = collected.entry_list()

  require access.is_tally_of(collected, weights),
    valuation.is_tallied(total, stored.size, collected)

  claim valuation.is_total(total, stored)

  prove every entry in entries { entry.value == state.grams_of(weights, entry.key) }
  prove every it in weights { entries.count(entry => entry.key == it.grade_id) == 1 } by {
    prove collected.has(it.grade_id)
    sums.counted_once(entries, entry => entry.key, it.grade_id)
  }

  prove every figure: Figure {
    entries.sum(it => it.value * valuation.per_gram(figure, it.key))
      == valuation.in_weights(figure, weights)
  } by {
    sums.sum_by_grades(
      entries,
      it => it.key,
      it => it.value * valuation.per_gram(figure, it.key),
      weights,
      grade_id => valuation.per_gram(figure, grade_id),
    )
  }

  adds_sheet_by_sheet(valuation, stored, it => state.weights_on(it.1))
}

// `loads.unsold` only speaks of the grades in the tally, and those are all the grades on the
// sheets.
proof fn valuation_is_true(
  valuation: Valuation,
  db: State,
  id: Int,
  load: Load,
  collected: Map<Int, Size>,
) {
  require access.is_tally_of(collected, state.weights_in(db.sheets, id))
  require loads.is_unsold_part(valuation.unsold, collected, load, db),
    are_prices_of(valuation.prices, load.counted_sales())
  claim valuation.is_true(db, id, load)
}

// The table values the sheets' weights, and the report values the sales' lines. They agree because
// each sold grade has one line, with all of its weight.
proof fn worth_is_the_sales(valuation: Valuation, db: State, id: Int, load: Load) {
  spec weights = state.weights_in(db.sheets, id)
  spec sold = load.sales
  spec lines = sold.flat_map(sale => sale.lines)

  require identical(db.loads.row(id), some(load)), keeps_invariants(db, load), not load.is_open
  require are_prices_of(valuation.prices, sold)

  claim valuation.in_weights(:worth, weights) == worth_of(sold)

  state.sales_are_true(db, id, load)
  prove sold.all_distinct(sale => sale.number)
  sums.no_grade_twice(sold)
  prove every line in lines { valuation.prices.get(line.grade_id) == line.price }
  prove every line in lines { line.weighed_in == state.grams_of(weights, line.grade_id) }
  prove every it in weights {
    not valuation.prices.has(it.grade_id) or lines.count(line => line.grade_id == it.grade_id) == 1
  } by {
    sums.counted_once(lines, line => line.grade_id, it.grade_id)
  }

  sums.sum_by_grades(
    lines,
    line => line.grade_id,
    line => line.weighed_in * line.price,
    weights,
    grade_id => valuation.per_gram(:worth, grade_id),
  )
  sums.sum_of_parts(sold, sale => sale.lines, line => line.weighed_in * line.price)
}

// Goes from the sum of the sheets to each of the four figures that the load's own page has.
proof fn total_is_the_loads(valuation: Valuation, db: State, id: Int, load: Load, total: Figures) {
  spec stored = state.bundled_in(db.sheets, id)
  spec weights = state.weights_in(db.sheets, id)

  require identical(db.loads.row(id), some(load))
  require valuation.is_true(db, id, load), valuation.is_total(total, stored)

  claim if keeps_invariants(db, load) { total.are_those_of(db, id, load) }

  adds_sheet_by_sheet(valuation, stored, it => state.weights_on(it.1))
  prove every figure: Figure {
    figure.of(total) == figure.of_count(stored.size) + valuation.in_weights(figure, weights)
  }

  prove total.sheet_count == stored.size + valuation.in_weights(:sheet_count, weights)
  prove total.grams == valuation.in_weights(:grams, weights)
  prove total.unsold_grams == valuation.in_weights(:unsold_grams, weights)
  prove total.worth == valuation.in_weights(:worth, weights)
  if keeps_invariants(db, load) and not load.is_open { worth_is_the_sales(valuation, db, id, load) }
}
