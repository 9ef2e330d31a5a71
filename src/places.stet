// What each collection place brought to a load.
part proofs/place_rows
part proofs/place_totals
part proofs/places

import server/backend { User }
import server/private_rows { Private }
import ../share/sales { LoadStage, Sale, worth_of }
import ./access
import ./loads
import ./names
import ./proofs/sums
import ./state { Collection, Load, Sheet, State, Weight }

// A sheet's place is private, so the sheets that a volunteer may not see share one row.
pub type Source = place(Text) | no_place | other_volunteers

// `worth` is in thousandths of a rupiah. An open load has none, and nothing unsold.
pub data Figures { sheet_count: Int, grams: Int, unsold_grams: Int, worth: Int }

pub data Row { source: Source, figures: Figures }
pub data Breakdown { rows: List<Row>, total: Figures, stage: LoadStage }

// This isn't part of a `loads.Load`, since a decision sends back all of that.
export query in_load(user: User, db: State, id: Int) -> Breakdown {
  spec stored = state.bundled_in(db.sheets, id)
  claim succeeds == (user.role >= 1 and db.loads.row(id) is not none)
  claim if succeeds { has_one_row_for_each(result.rows, stored, user) }
  claim if succeeds { adds_up(result.rows, result.total) }

  // The harm would be to show a volunteer the place on someone else's sheet.
  claim if succeeds { names_only_what_is_seen(result.rows, stored, user) }

  // The last line has the load's own figures, and each row has just its own sheets' weights, at
  // the sales' prices. Every change keeps what `keeps_invariants` asks of `db`.
  claim if succeeds and db.loads.row(id) is some(load) and keeps_invariants(db, load) {
    result.total.are_those_of(db, id, load) and any valuation: Valuation {
      valuation.is_true(db, id, load) and valuation.sums_up_each(result.rows, stored, user)
    }
  }

  member = access.member(user)
  load = access.load(db, member, id)
  collected = access.collected(db, member, id)
  valuation = Valuation { prices: prices_in(load), unsold: loads.unsold(db, load, collected) }
  total = valuation.of_load(db.sheets.count_by(it => it.load, id), collected)
  proof total_has_every_sheet(valuation, db, id, collected, total)
  proof valuation_is_true(valuation, db, id, load, collected)
  proof total_is_the_loads(valuation, db, id, load, total)

  visible = access.sheets_in_load(db, member, id).map(found => found.sheet.collection)
  prove identical(visible, seen_by(user, stored)) by { sees_just_those(member, user, stored) }
  var rows = by_place(visible, valuation)

  // The rest is worked out from the total, which every member sees, so it gives nothing away.
  own = valuation.of_sheets(visible)
  rest = total.less(own)
  spec named = rows
  if rest.sheet_count > 0 { rows.push(Row { source: :other_volunteers, figures: rest }) }
  proof rows_are_right(valuation, stored, user, named, own, rest, total, rows)
  Breakdown { rows, total, stage: load.stage() }
}

// The sheets come in the order of their numbers, and grouping and sorting both keep that order. So
// a place's lowest-numbered sheet spells it, and settles a tie.
fn by_place(sheets: [Collection], valuation: Valuation) -> List<Row> {
  claim valuation.is_by_place(result, sheets)

  groups = sheets.group_by(sheet => names.key_of(sheet.place))
  rows = groups.map((name, theirs) => Row {
    source: if name.is_empty() { :no_place } else { :place(theirs[0].place) },
    figures: valuation.of_sheets(theirs),
  })

  proof groups_are_by_place(valuation, sheets, groups, rows)
  rows.sorted_by(row => (row.source is :no_place, -row.figures.grams))
}

// A load's sold grades with their prices, and its unsold ones with their weights.
data Valuation { prices: Map<Int, Size>, unsold: Map<Int, Size> }

fn prices_in(load: Load) -> Map<Int, Size> {
  claim are_prices_of(result, load.counted_sales())

  Map.of(load.counted_sales().flat_map(sale => sale.lines), line => (line.grade_id, line.price))
}

fn Valuation.of_load(self, sheet_count: Int, collected: Map<Int, Size>) -> Figures {
  claim @is_tallied(result, sheet_count, collected)

  @figures(sheet_count, collected.map((grade_id, grams) => Weight { grade_id, grams }))
}

fn Valuation.of_sheets(self, sheets: [Collection]) -> Figures {
  claim @is_sum(result, sheets)

  proof adds_sheet_by_sheet(self, sheets, sheet => sheet.weights)
  @figures(sheets.size, sheets.flat_map(sheet => sheet.weights))
}

fn Valuation.figures(self, sheet_count: Int, weights: [Weight]) -> Figures {
  claim every figure: Figure {
    figure.of(result) == figure.of_count(sheet_count) + @in_weights(figure, weights)
  }

  Figures {
    sheet_count,
    grams: weights.sum(it => it.grams),
    unsold_grams: weights.sum(it => if @unsold.has(it.grade_id) { it.grams } else { 0 }),
    worth: weights.sum(it => if @prices.get(it.grade_id) is some(price) {
      it.grams * price
    } else {
      0
    }),
  }
}

fn Figures.less(self, part: Figures) -> Figures {
  Figures {
    sheet_count: @sheet_count - part.sheet_count,
    grams: @grams - part.grams,
    unsold_grams: @unsold_grams - part.unsold_grams,
    worth: @worth - part.worth,
  }
}
