// What the claims in src/places.stet mean. Those and this file are all that's promised, and the
// lemmas that prove it are in place_rows.stet and place_totals.stet.
part of places

type Stored = (Int, Private<Sheet>)

// ## Which row a sheet belongs in

// This doesn't ask access.stet, or a mistake there would change the rule along with the code.
spec fn if_seen(user: User, sheet: Private<Sheet>) -> Collection? {
  if user.role >= 5 or sheet.owner == user.id { state.sheet_in(sheet)?.collection } else { none }
}

spec fn seen_by(user: User, stored: [Stored]) -> List<Collection> {
  stored.filter_map(it => if_seen(user, it.1))
}

// Whether a sheet belongs in this row, when this user is looking.
spec fn Source.takes(self, sheet: Private<Sheet>, user: User) -> Bool {
  if if_seen(user, sheet) is some(seen) { @is_for(seen.place) } else { self is :other_volunteers }
}

spec fn Source.is_for(self, place: Str) -> Bool {
  match self {
    :place(name) => names.key_of(name) == names.key_of(place) and names.key_of(place) != ""
    :no_place => names.key_of(place) == ""
    :other_volunteers => false
  }
}

spec fn has_one_row_for_each(rows: [Row], stored: [Stored], user: User) -> Bool {
  opaque

  every it in stored { rows.count(row => row.source.takes(it.1, user)) == 1 }
}

spec fn names_only_what_is_seen(rows: [Row], stored: [Stored], user: User) -> Bool {
  opaque

  every row in rows {
    if row.source is :place(name) { seen_by(user, stored).any(seen => seen.place == name) }
  }
}

// ## What a sheet adds to its row

type Figure = sheet_count | grams | unsold_grams | worth

spec fn Figure.of(self, figures: Figures) -> Int {
  match self {
    :sheet_count => figures.sheet_count
    :grams => figures.grams
    :unsold_grams => figures.unsold_grams
    :worth => figures.worth
  }
}

spec fn Figure.of_count(self, sheet_count: Int) -> Int {
  if self is :sheet_count { sheet_count } else { 0 }
}

spec fn Valuation.per_gram(self, figure: Figure, grade_id: Int) -> Int {
  match figure {
    :sheet_count => 0
    :grams => 1
    :unsold_grams => if @unsold.has(grade_id) { 1 } else { 0 }
    :worth => @prices.get(grade_id) else 0
  }
}

spec fn Valuation.in_weights(self, figure: Figure, weights: [Weight]) -> Int {
  weights.sum(it => it.grams * @per_gram(figure, it.grade_id))
}

// One sheet counts once, and adds each of its grams at that grade's rate.
spec fn Valuation.on_sheet(self, figure: Figure, weights: [Weight]) -> Int {
  opaque

  figure.of_count(1) + @in_weights(figure, weights)
}

spec fn Valuation.sums_up_each(self, rows: [Row], stored: [Stored], user: User) -> Bool {
  opaque

  every row in rows { @sums_up(row, stored, user) }
}

// Whether a row has just the figures of the sheets that belong in it.
spec fn Valuation.sums_up(self, row: Row, stored: [Stored], user: User) -> Bool {
  every figure: Figure {
    figure.of(row.figures) == stored.sum(it => if row.source.takes(it.1, user) {
      @on_sheet(figure, state.weights_on(it.1))
    } else {
      0
    })
  }
}

spec fn adds_up(rows: [Row], total: Figures) -> Bool {
  opaque

  every figure: Figure { rows.sum(row => figure.of(row.figures)) == figure.of(total) }
}

// ## The load's own figures

// Whether the sales agree with the sheets, and no family of this load is in two.
spec fn keeps_invariants(db: State, load: Load) -> Bool {
  db.has_true_loads() and state.are_apart(load.sales)
}

spec fn is_unsold(db: State, load: Load, grade_id: Int) -> Bool {
  not load.is_open
    and not (db.grades.row(grade_id) is some(grade)
      and load.sales.any(sale => sale.lines.any(line => line.family_id == grade.family_id)))
}

// Whether a grade has a price just if a sale has a line for it, and it's from such a line.
spec fn are_prices_of(prices: Map<Int, Size>, sold: [Sale]) -> Bool {
  sold.all(sale => sale.lines.all(line => prices.has(line.grade_id))) and every grade_id: Int {
    if prices.get(grade_id) is some(price) {
      sold.any(sale => sale.lines.any(line => line.grade_id == grade_id and line.price == price))
    }
  }
}

// Whether it has the sales' own prices, and calls unsold just what's in no sale.
spec fn Valuation.is_true(self, db: State, id: Int, load: Load) -> Bool {
  are_prices_of(@prices, load.counted_sales())
    and state.weights_in(db.sheets, id)
      .all(it => @unsold.has(it.grade_id) == is_unsold(db, load, it.grade_id))
}

spec fn Figures.are_those_of(self, db: State, id: Int, load: Load) -> Bool {
  weights = state.weights_in(db.sheets, id)
  @sheet_count == state.bundled_in(db.sheets, id).size
    and @grams == weights.sum(it => it.grams)
    and @unsold_grams
      == weights.sum(it => if is_unsold(db, load, it.grade_id) { it.grams } else { 0 })
    and @worth == worth_of(load.counted_sales())
}
