// One buyer's part of a load, and how far a load's selling has got.
import time
import ./comparison { Line, Totals, compare }
import ./totals { Figure, add_up }
import ./values { Name }

// A load is unweighed until its first sale, and never again after that. While it's open, sheets can
// join and leave it, and none of its sales counts.
pub table LoadStage | is_open: Bool {
  unweighed         | true
  weighed           | false
  reopened          | true
}

// A load's first sale has the load's own buyer and date, and can't be cancelled.
pub const first_sale_number = 1

// A sale has a line for every grade of its families that was weighed in or out, and is compared by
// itself.
pub data Sale { key number: Int, buyer: Name, sold_on: time.Date, lines: List<Line> }

pub fn Sale.is_first(self) -> Bool { @number == first_sale_number }

pub fn Sale.covers(self, family_id: Int) -> Bool { @lines.any(line => line.family_id == family_id) }

pub fn Sale.family_ids(self) -> List<Int> {
  Set.of(@lines.map(line => line.family_id)).keys().sorted()
}

pub fn Sale.totals(self) -> Totals {
  claim result.worth == @lines.sum(line => line.weighed_in * line.price)

  comparison = compare(@lines)
  prove identical(comparison.outcomes.map(it => it.line), @lines)
  comparison.totals()
}

// A load's totals.
pub fn totals_of(sales: [Sale]) -> Totals {
  claim every figure: Figure {
    figure.of(result) == sales.sum(sale => figure.of(sale.totals()))
  }

  claim result.worth == worth_of(sales)

  add_up(sales.map(sale => sale.totals()))
}

// What the page calls "Worth by our weights".
pub spec fn worth_of(sales: [Sale]) -> Int {
  sales.sum(sale => sale.lines.sum(line => line.weighed_in * line.price))
}
