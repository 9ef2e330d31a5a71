// What each collection place brought to a load.
import server/backend { User }
import ./access { FoundSheet }
import ./loads
import ./names
import ./state { Load, State, Weight }

// A sheet's place is private, so the sheets that a volunteer may not see share one row.
pub type Source = place(Text) | no_place | other_volunteers

// `worth` is in thousandths of a rupiah. An open load has none, and nothing unsold.
pub data Figures { sheet_count: Int, grams: Int, unsold_grams: Int, worth: Int }

pub data Row { source: Source, figures: Figures }
pub data Breakdown { rows: List<Row>, total: Figures, is_open: Bool }

// This isn't part of a `loads.Load`, since a decision sends back all of that.
export query in_load(user: User, db: State, id: Int) -> Breakdown {
  member = access.member(user)
  load = access.load(db, member, id)
  collected = access.collected(db, member, id)
  valuation = Valuation { prices: prices_in(load), unsold: loads.unsold(db, load, collected) }
  total = valuation.figures(
    db.sheets.count_by(it => it.load, id),
    collected.map((grade_id, grams) => Weight { grade_id, grams }),
  )

  // The rest is worked out from the total, which every member sees, so it gives nothing away.
  visible = access.sheets_in_load(db, member, id)
  rest = total.less(valuation.of_sheets(visible))
  var rows = by_place(visible, valuation)
  if rest.sheet_count > 0 { rows.push(Row { source: :other_volunteers, figures: rest }) }
  Breakdown { rows, total, is_open: load.is_open }
}

// The sheets come in the order of their numbers, and grouping and sorting both keep that order. So
// a place's lowest-numbered sheet spells it, and settles a tie.
fn by_place(sheets: [FoundSheet], valuation: Valuation) -> List<Row> {
  groups = sheets.group_by(found => names.key_of(found.sheet.collection.place))
  rows = groups.map((name, theirs) => Row {
    source: if name.is_empty() { :no_place } else { :place(theirs[0].sheet.collection.place) },
    figures: valuation.of_sheets(theirs),
  })

  rows.sorted_by(row => (row.source is :no_place, -row.figures.grams))
}

// A load's sold grades with their prices, and its unsold ones with their weights.
data Valuation { prices: Map<Int, Size>, unsold: Map<Int, Size> }

fn prices_in(load: Load) -> Map<Int, Size> {
  Map.of(load.counted_sales().flat_map(sale => sale.lines), line => (line.grade_id, line.price))
}

fn Valuation.of_sheets(self, sheets: [FoundSheet]) -> Figures {
  @figures(sheets.size, sheets.flat_map(found => found.sheet.collection.weights))
}

fn Valuation.figures(self, sheet_count: Int, weights: [Weight]) -> Figures {
  Figures {
    sheet_count,
    grams: weights.sum(it => it.grams),
    unsold_grams: weights.sum(it => if @unsold.has(it.grade_id) { it.grams } else { 0 }),
    worth: weights.sum(it => if @prices.get(it.grade_id) is some(price) {
      it.grams * price
    } else {
      0
    }),
  }
}

fn Figures.less(self, part: Figures) -> Figures {
  Figures {
    sheet_count: @sheet_count - part.sheet_count,
    grams: @grams - part.grams,
    unsold_grams: @unsold_grams - part.unsold_grams,
    worth: @worth - part.worth,
  }
}
