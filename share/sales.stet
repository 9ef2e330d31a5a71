// One buyer's part of a load.
import time
import ./comparison { Line, Totals, compare }
import ./values { Name }

// A load's sales are numbered from 1. Each is compared by itself.
pub data Sale { key number: Int, buyer: Name, sold_on: time.Date, lines: List<Line> }

pub fn Sale.totals(self) -> Totals { compare(@lines).totals() }
