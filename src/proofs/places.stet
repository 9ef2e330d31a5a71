// What the claims about a load's places mean, and what their proofs need.
part of places

type Stored = (Int, Private<Sheet>)

// ## Which row a sheet belongs in

// This doesn't ask access.stet, or a mistake there would change the rule along with the code.
spec fn if_seen(user: User, sheet: Private<Sheet>) -> Collection? {
  if user.role >= 5 or sheet.owner == user.id { state.sheet_in(sheet)?.collection } else { none }
}

spec fn seen_by(user: User, stored: [Stored]) -> List<Collection> {
  stored.filter_map(it => if_seen(user, it.1))
}

spec fn Source.takes(self, sheet: Private<Sheet>, user: User) -> Bool {
  if if_seen(user, sheet) is some(seen) { @is_for(seen.place) } else { self is :other_volunteers }
}

spec fn Source.is_for(self, place: Str) -> Bool {
  match self {
    :place(name) => names.key_of(name) == names.key_of(place) and names.key_of(place) != ""
    :no_place => names.key_of(place) == ""
    :other_volunteers => false
  }
}

spec fn has_one_row_for_each(rows: [Row], stored: [Stored], user: User) -> Bool {
  opaque

  every it in stored { rows.count(row => row.source.takes(it.1, user)) == 1 }
}

spec fn names_only_what_is_seen(rows: [Row], stored: [Stored], user: User) -> Bool {
  opaque

  every row in rows {
    if row.source is :place(name) { seen_by(user, stored).any(seen => seen.place == name) }
  }
}

// ## What a sheet adds to its row

type Figure = sheet_count | grams | unsold_grams | worth

spec fn Figure.of(self, figures: Figures) -> Int {
  match self {
    :sheet_count => figures.sheet_count
    :grams => figures.grams
    :unsold_grams => figures.unsold_grams
    :worth => figures.worth
  }
}

spec fn Figure.of_count(self, sheet_count: Int) -> Int {
  if self is :sheet_count { sheet_count } else { 0 }
}

spec fn Valuation.per_gram(self, figure: Figure, grade_id: Int) -> Int {
  match figure {
    :sheet_count => 0
    :grams => 1
    :unsold_grams => if @unsold.has(grade_id) { 1 } else { 0 }
    :worth => @prices.get(grade_id) else 0
  }
}

spec fn Valuation.in_weights(self, figure: Figure, weights: [Weight]) -> Int {
  weights.sum(it => it.grams * @per_gram(figure, it.grade_id))
}

spec fn Valuation.on_sheet(self, figure: Figure, weights: [Weight]) -> Int {
  opaque

  figure.of_count(1) + @in_weights(figure, weights)
}

spec fn Valuation.sums_up_each(self, rows: [Row], stored: [Stored], user: User) -> Bool {
  opaque

  every row in rows { @sums_up(row, stored, user) }
}

spec fn Valuation.sums_up(self, row: Row, stored: [Stored], user: User) -> Bool {
  every figure: Figure {
    figure.of(row.figures) == stored.sum(it => if row.source.takes(it.1, user) {
      @on_sheet(figure, state.weights_on(it.1))
    } else {
      0
    })
  }
}

spec fn adds_up(rows: [Row], total: Figures) -> Bool {
  opaque

  every figure: Figure { rows.sum(row => figure.of(row.figures)) == figure.of(total) }
}

// ## The load's own figures

spec fn keeps_invariants(db: State, load: Load) -> Bool {
  db.has_true_loads() and state.are_apart(load.sales)
}

spec fn is_unsold(db: State, load: Load, grade_id: Int) -> Bool {
  not load.is_open
    and not (db.grades.row(grade_id) is some(grade)
      and load.sales.any(sale => sale.lines.any(line => line.family_id == grade.family_id)))
}

// Whether a grade has a price just if a sale has a line for it, and it's from such a line.
spec fn are_prices_of(prices: Map<Int, Size>, sold: [Sale]) -> Bool {
  sold.all(sale => sale.lines.all(line => prices.has(line.grade_id))) and every grade_id: Int {
    if prices.get(grade_id) is some(price) {
      sold.any(sale => sale.lines.any(line => line.grade_id == grade_id and line.price == price))
    }
  }
}

spec fn Valuation.is_true(self, db: State, id: Int, load: Load) -> Bool {
  are_prices_of(@prices, load.counted_sales())
    and state.weights_in(db.sheets, id)
      .all(it => @unsold.has(it.grade_id) == is_unsold(db, load, it.grade_id))
}

spec fn Figures.are_those_of(self, db: State, id: Int, load: Load) -> Bool {
  weights = state.weights_in(db.sheets, id)
  @sheet_count == state.bundled_in(db.sheets, id).size
    and @grams == weights.sum(it => it.grams)
    and @unsold_grams
      == weights.sum(it => if is_unsold(db, load, it.grade_id) { it.grams } else { 0 })
    and @worth == worth_of(load.counted_sales())
}

// ## Lemmas: from the sheets to the rows

spec fn Valuation.is_sum(self, figures: Figures, sheets: [Collection]) -> Bool {
  every figure: Figure {
    figure.of(figures) == sheets.sum(it => @on_sheet(figure, it.weights))
  }
}

spec fn Valuation.is_total(self, figures: Figures, stored: [Stored]) -> Bool {
  every figure: Figure {
    figure.of(figures) == stored.sum(it => @on_sheet(figure, state.weights_on(it.1)))
  }
}

spec fn Valuation.is_row_of(self, row: Row, sheets: [Collection]) -> Bool {
  row.source is not :other_volunteers
    and (if row.source is :place(name) { sheets.any(it => it.place == name) })
    and every figure: Figure {
      figure.of(row.figures) == sheets.sum(it => if row.source.is_for(it.place) {
        @on_sheet(figure, it.weights)
      } else {
        0
      })
    }
}

spec fn Valuation.is_by_place(self, rows: [Row], sheets: [Collection]) -> Bool {
  sheets.all(it => rows.count(row => row.source.is_for(it.place)) == 1)
    and rows.all(row => @is_row_of(row, sheets))
    and every figure: Figure {
      rows.sum(row => figure.of(row.figures)) == sheets.sum(it => @on_sheet(figure, it.weights))
    }
}

proof fn groups_are_by_place(
  valuation: Valuation,
  sheets: [Collection],
  groups: Map<Text, List<Collection>>,
  rows: [Row],
) {
  spec entries = groups.entry_list()

  require every it in sheets { groups.has(names.key_of(it.place)) }
  require every name, theirs in groups {
    theirs.size > 0 and identical(theirs, sheets.filter(it => names.key_of(it.place) == name))
  }

  require rows.size == entries.size,
    every i in 0..rows.size {
      valuation.is_sum(rows[i].figures, entries[i].value)
        and rows[i].source
          == if entries[i].key.is_empty() { :no_place } else { :place(entries[i].value[0].place) }
    }

  claim valuation.is_by_place(rows, sheets)

  prove every i in 0..rows.size {
    sheets.has(entries[i].value[0]) and names.key_of(entries[i].value[0].place) == entries[i].key
  }

  prove every i in 0..rows.size {
    every it in sheets {
      rows[i].source.is_for(it.place) == (names.key_of(it.place) == entries[i].key)
    }
  }

  prove every it in sheets { rows.count(row => row.source.is_for(it.place)) == 1 } by {
    prove entries.count(entry => entry.key == names.key_of(it.place)) == 1
    prove rows.count(row => row.source.is_for(it.place))
      == entries.count(entry => entry.key == names.key_of(it.place))
  }

  prove every i in 0..rows.size { valuation.is_row_of(rows[i], sheets) } by {
    prove every figure: Figure {
      entries[i].value.sum(it => valuation.on_sheet(figure, it.weights))
        == sheets.sum(it => if rows[i].source.is_for(it.place) {
          valuation.on_sheet(figure, it.weights)
        } else {
          0
        })
    }
  }

  prove every figure: Figure {
    rows.sum(row => figure.of(row.figures))
      == sheets.sum(it => valuation.on_sheet(figure, it.weights))
  } by {
    sum_by_groups(
      sheets,
      it => names.key_of(it.place),
      groups,
      it => valuation.on_sheet(figure, it.weights),
    )
  }
}

proof fn sees_just_those(member: access.Member, user: User, stored: [Stored]) {
  require member.id == user.id, member.is_coordinator == (user.role >= 5)
  claim identical(
    stored
      .filter_map(((id, row)) => access.read_sheet(member, id, row))
      .map(found => found.sheet.collection),
    seen_by(user, stored),
  )
}

proof fn sum_of_seen(
  user: User,
  stored: [Stored],
  of_seen: fn(Collection) -> Int,
  of_stored: fn(Stored) -> Int,
) {
  require every it in stored {
    of_stored(it) == if if_seen(user, it.1) is some(seen) { of_seen(seen) } else { 0 }
  }

  claim seen_by(user, stored).sum(of_seen) == stored.sum(of_stored)
}

proof fn rest_is_hidden(
  valuation: Valuation,
  stored: [Stored],
  user: User,
  own: Figures,
  rest: Figures,
  total: Figures,
) {
  require valuation.is_sum(own, seen_by(user, stored)), valuation.is_total(total, stored)
  require every figure: Figure { figure.of(rest) == figure.of(total) - figure.of(own) }
  claim valuation.sums_up(Row { source: :other_volunteers, figures: rest }, stored, user)
  claim rest.sheet_count == stored.count(it => if_seen(user, it.1) is none)

  prove every figure: Figure {
    figure.of(rest) == stored.sum(it => if if_seen(user, it.1) is none {
      valuation.on_sheet(figure, state.weights_on(it.1))
    } else {
      0
    })
  } by {
    sum_of_seen(
      user,
      stored,
      it => valuation.on_sheet(figure, it.weights),
      it => if if_seen(user, it.1) is none {
        0
      } else {
        valuation.on_sheet(figure, state.weights_on(it.1))
      },
    )
  }

  prove every it in stored {
    valuation.on_sheet(:sheet_count, state.weights_on(it.1)) == 1
  }
}

proof fn rows_are_right(
  valuation: Valuation,
  stored: [Stored],
  user: User,
  named: [Row],
  own: Figures,
  rest: Figures,
  total: Figures,
  rows: [Row],
) {
  spec seen = seen_by(user, stored)

  require valuation.is_by_place(named, seen),
    valuation.is_sum(own, seen),
    valuation.is_total(total, stored)
  require every figure: Figure { figure.of(rest) == figure.of(total) - figure.of(own) }
  require identical(
    rows,
    if rest.sheet_count > 0 {
      named + [Row { source: :other_volunteers, figures: rest }]
    } else {
      named
    },
  )

  claim has_one_row_for_each(rows, stored, user), adds_up(rows, total)
  claim names_only_what_is_seen(rows, stored, user), valuation.sums_up_each(rows, stored, user)

  rest_is_hidden(valuation, stored, user, own, rest, total)
  prove every it in stored {
    named.count(row => row.source.takes(it.1, user))
      == if if_seen(user, it.1) is none { 0 } else { 1 }
  } by {
    if if_seen(user, it.1) is some(sheet) {
      prove seen.has(sheet)
      count_same(named, row => row.source.takes(it.1, user), row => row.source.is_for(sheet.place))
    }
  }

  prove every row in named {
    every figure: Figure {
      figure.of(row.figures) == stored.sum(it => if row.source.takes(it.1, user) {
        valuation.on_sheet(figure, state.weights_on(it.1))
      } else {
        0
      })
    }
  } by {
    sum_of_seen(
      user,
      stored,
      it => if row.source.is_for(it.place) { valuation.on_sheet(figure, it.weights) } else { 0 },
      it => if row.source.takes(it.1, user) {
        valuation.on_sheet(figure, state.weights_on(it.1))
      } else {
        0
      },
    )
  }

  prove if rest.sheet_count <= 0 {
    every figure: Figure { figure.of(rest) == 0 }
  }
}

// ## Lemmas: from the sheets to the total

spec fn Valuation.is_tallied(
  self,
  figures: Figures,
  sheet_count: Int,
  collected: Map<Int, Size>,
) -> Bool {
  every figure: Figure {
    figure.of(figures)
      == figure.of_count(sheet_count)
        + collected.entry_list().sum(it => it.value * @per_gram(figure, it.key))
  }
}

proof fn sum_of_parts<T: Exact, U: Exact>(
  items: [T],
  parts_of: fn(T) -> List<U>,
  value: fn(U) -> Int,
) {
  claim items.flat_map(parts_of).sum(value) == items.sum(item => parts_of(item).sum(value))
}

proof fn adds_sheet_by_sheet<T: Exact>(
  valuation: Valuation,
  sheets: [T],
  weights_of: fn(T) -> List<Weight>,
) {
  claim every figure: Figure {
    figure.of_count(sheets.size) + valuation.in_weights(figure, sheets.flat_map(weights_of))
      == sheets.sum(it => valuation.on_sheet(figure, weights_of(it)))
  } by {
    sum_of_parts(sheets, weights_of, it => it.grams * valuation.per_gram(figure, it.grade_id))
  }
}

proof fn sum_of_matches<T: Exact>(items: [T], matches: fn(T) -> Bool, value: Int) {
  claim items.sum(item => if matches(item) { value } else { 0 }) == value * items.count(matches)
}

// Weights can be valued grade by grade, if each grade that's worth anything is listed once.
proof fn sum_by_grades<T: Exact>(
  items: [T],
  grade_of: fn(T) -> Int,
  value_of: fn(T) -> Int,
  weights: [Weight],
  rate: fn(Int) -> Int,
) {
  require every item in items {
    value_of(item) == state.grams_of(weights, grade_of(item)) * rate(grade_of(item))
  }

  require every it in weights {
    rate(it.grade_id) == 0 or items.count(item => grade_of(item) == it.grade_id) == 1
  }

  claim items.sum(value_of) == weights.sum(it => it.grams * rate(it.grade_id))

  prove every item in items {
    value_of(item) == weights.sum(it => if grade_of(item) == it.grade_id {
      it.grams * rate(it.grade_id)
    } else {
      0
    })
  } by {
    sum_scaled(
      weights,
      rate(grade_of(item)),
      it => if it.grade_id == grade_of(item) { it.grams } else { 0 },
      it => if grade_of(item) == it.grade_id { it.grams * rate(it.grade_id) } else { 0 },
    )
  }

  prove every it in weights {
    it.grams * rate(it.grade_id) == items.sum(item => if grade_of(item) == it.grade_id {
      it.grams * rate(it.grade_id)
    } else {
      0
    })
  } by {
    sum_of_matches(items, item => grade_of(item) == it.grade_id, it.grams * rate(it.grade_id))
  }

  sum_by_rows_or_columns(
    items,
    weights,
    (item, it) => if grade_of(item) == it.grade_id { it.grams * rate(it.grade_id) } else { 0 },
    value_of,
    it => it.grams * rate(it.grade_id),
  )
}

proof fn counted_once<T: Exact>(items: [T], grade_of: fn(T) -> Int, grade_id: Int) {
  require items.all_distinct(grade_of)
  claim items.count(item => grade_of(item) == grade_id)
    == if items.any(item => grade_of(item) == grade_id) { 1 } else { 0 }
}

proof fn total_has_every_sheet(
  valuation: Valuation,
  db: State,
  id: Int,
  collected: Map<Int, Size>,
  total: Figures,
) {
  spec stored = state.bundled_in(db.sheets, id)
  spec weights = state.weights_in(db.sheets, id)
  spec entries = collected.entry_list()

  require access.is_tally_of(collected, weights),
    valuation.is_tallied(total, stored.size, collected)

  claim valuation.is_total(total, stored)

  prove every entry in entries { entry.value == state.grams_of(weights, entry.key) }
  prove every it in weights { entries.count(entry => entry.key == it.grade_id) == 1 } by {
    prove collected.has(it.grade_id)
    counted_once(entries, entry => entry.key, it.grade_id)
  }

  prove every figure: Figure {
    entries.sum(it => it.value * valuation.per_gram(figure, it.key))
      == valuation.in_weights(figure, weights)
  } by {
    sum_by_grades(
      entries,
      it => it.key,
      it => it.value * valuation.per_gram(figure, it.key),
      weights,
      grade_id => valuation.per_gram(figure, grade_id),
    )
  }

  adds_sheet_by_sheet(valuation, stored, it => state.weights_on(it.1))
}

proof fn valuation_is_true(
  valuation: Valuation,
  db: State,
  id: Int,
  load: Load,
  collected: Map<Int, Size>,
) {
  require access.is_tally_of(collected, state.weights_in(db.sheets, id))
  require loads.is_unsold_part(valuation.unsold, collected, load, db),
    are_prices_of(valuation.prices, load.counted_sales())
  claim valuation.is_true(db, id, load)
}

proof fn no_grade_twice(sold: [Sale]) {
  require sold.all(sale => sale.lines.all_distinct(line => line.grade_id))
  require every i in 0..sold.size {
    every j in 0..i {
      sold[i].lines.all(a => sold[j].lines.all(b => a.grade_id != b.grade_id))
    }
  }

  claim sold.flat_map(sale => sale.lines).all_distinct(line => line.grade_id)

  if sold.size > 0 { no_grade_twice(sold[..sold.size - 1]) }
}

proof fn worth_is_the_sales(valuation: Valuation, db: State, id: Int, load: Load) {
  spec weights = state.weights_in(db.sheets, id)
  spec sold = load.sales
  spec lines = sold.flat_map(sale => sale.lines)

  require identical(db.loads.row(id), some(load)), keeps_invariants(db, load), not load.is_open
  require are_prices_of(valuation.prices, sold)

  claim valuation.in_weights(:worth, weights) == worth_of(sold)

  state.sales_are_true(db, id, load)
  prove sold.all_distinct(sale => sale.number)
  no_grade_twice(sold)
  prove every line in lines { valuation.prices.get(line.grade_id) == line.price }
  prove every line in lines { line.weighed_in == state.grams_of(weights, line.grade_id) }
  prove every it in weights {
    not valuation.prices.has(it.grade_id) or lines.count(line => line.grade_id == it.grade_id) == 1
  } by {
    counted_once(lines, line => line.grade_id, it.grade_id)
  }

  sum_by_grades(
    lines,
    line => line.grade_id,
    line => line.weighed_in * line.price,
    weights,
    grade_id => valuation.per_gram(:worth, grade_id),
  )
  sum_of_parts(sold, sale => sale.lines, line => line.weighed_in * line.price)
}

proof fn total_is_the_loads(valuation: Valuation, db: State, id: Int, load: Load, total: Figures) {
  spec stored = state.bundled_in(db.sheets, id)
  spec weights = state.weights_in(db.sheets, id)

  require identical(db.loads.row(id), some(load))
  require valuation.is_true(db, id, load), valuation.is_total(total, stored)

  claim if keeps_invariants(db, load) { total.are_those_of(db, id, load) }

  adds_sheet_by_sheet(valuation, stored, it => state.weights_on(it.1))
  prove every figure: Figure {
    figure.of(total) == figure.of_count(stored.size) + valuation.in_weights(figure, weights)
  }

  prove total.sheet_count == stored.size + valuation.in_weights(:sheet_count, weights)
  prove total.grams == valuation.in_weights(:grams, weights)
  prove total.unsold_grams == valuation.in_weights(:unsold_grams, weights)
  prove total.worth == valuation.in_weights(:worth, weights)
  if keeps_invariants(db, load) and not load.is_open { worth_is_the_sales(valuation, db, id, load) }
}
