// The results of all the sales in a period, so that a group can see what keeps happening.
import fields
import time
import server/backend { Now, User }
import ../share/comparison { Totals, compare }
import ../share/moves { Move, moves_in }
import ../share/sales { Sale }
import ../share/totals { Figure, add_up }
import ./access
import ./dates
import ./loads
import ./names
import ./state { Load, State }

pub type Period = last_90_days | this_year | last_year | all_time

// A load's sales in the period, under the date of the first of them.
pub data LoadResult { key id: Int, buyers: List<Text>, sold_on: time.Date, totals: Totals }

pub data BuyerResult { buyer: Text, load_count: Int, totals: Totals }

pub BuyerResult is fields.Fields

// The loads go from oldest to newest, and the buyer who took the most comes first.
pub data Report {
  totals: Totals,
  loads: List<LoadResult>,
  buyers: List<BuyerResult>,
  costliest: List<Move>,
}

const costliest_count = 6

export query over(user: User, db: State, now: Now, period: Period) -> Report {
  report(sales_in(access.loads(db, access.member(user)), period, dates.today(now)))
}

pub data UnsoldInLoad { key load_id: Int, grams: Int }
pub data UnsoldFamily { key family_id: Int, loads: List<UnsoldInLoad> }

// What's unsold now, whenever it was collected.
export query unsold(user: User, db: State) -> List<UnsoldFamily> {
  member = access.member(user)
  var by_family = Map<Int, Map<Int, Int>>()
  for id, load in access.loads(db, member) {
    for grade_id, grams in loads.unsold(db, load, access.collected(db, member, id)) {
      by_family.get_or_insert(db.grade(grade_id).family_id, Map()).get_or_insert(id, 0) += grams
    }
  }

  families = by_family.map((family_id, by_load) => UnsoldFamily {
    family_id,
    loads: by_load.map((load_id, grams) => UnsoldInLoad { load_id, grams }),
  })

  families.sorted_by(it => it.family_id)
}

data CountedSale { load_id: Int, sale: Sale, totals: Totals }

fn sales_in(saved: Map<Int, Load>, period: Period, today: time.Date) -> List<CountedSale> {
  // It lists each sale of a weighed load once if it's dated in the period, and no others.
  claim every id: Int {
    every sale: Sale {
      times_listed(result, id, sale) == times_counted(saved.get(id), sale, period, today)
    }
  }

  // Each is compared by itself, so one's surplus never explains another's shortage.
  claim every listed in result { listed.totals == compare(listed.sale.lines).totals() }

  var counted = List<CountedSale>()
  for load_id, load in saved {
    invariant every listed in counted { listed.totals == compare(listed.sale.lines).totals() }
    invariant every id: Int {
      every sale: Sale {
        times_listed(counted, id, sale)
          == if _rest.has(id) { 0 } else { times_counted(saved.get(id), sale, period, today) }
      }
    }

    counted.append(sales_of(load_id, load, period, today))
  }

  counted
}

fn sales_of(load_id: Int, load: Load, period: Period, today: time.Date) -> List<CountedSale> {
  claim every listed in result { listed.totals == compare(listed.sale.lines).totals() }
  claim every id: Int {
    every sale: Sale {
      times_listed(result, id, sale)
        == if id == load_id { times_counted(load, sale, period, today) } else { 0 }
    }
  }

  sales = load.counted_sales()
  var counted = List<CountedSale>()
  for done, sale in sales {
    invariant every id: Int {
      every other: Sale {
        times_listed(counted, id, other)
          == if id == load_id and period.has(other.sold_on, today) {
            sales[..done].count(it => it == other)
          } else {
            0
          }
      }
    }

    if period.has(sale.sold_on, today) {
      counted.push(CountedSale { load_id, sale, totals: sale.totals() })
    }
  }

  counted
}

fn report(counted: [CountedSale]) -> Report {
  claim is_sum_of(result.totals, counted)

  // The buyers' rows come to the same, so no sale is missed or counted under two of them.
  claim every figure: Figure {
    result.buyers.sum(it => figure.of(it.totals)) == figure.of(result.totals)
  }

  claim every buyer in result.buyers { buyer.sums_up(counted) }

  // The chart has one bar for each load that has a sale here, and it's made from just those.
  claim every id: Int {
    result.loads.count(it => it.id == id) == if counted.any(it => it.load_id == id) { 1 } else { 0 }
  }

  claim every load in result.loads {
    is_sum_of(load.totals, counted.filter(it => it.load_id == load.id))
  }

  var all_moves = List<Move>()
  for it in counted {
    compared = compare(it.sale.lines)
    for family_id in it.sale.family_ids() { all_moves.append(moves_in(compared, family_id)) }
  }

  Report {
    totals: total_of(counted),
    loads: by_load(counted),
    buyers: by_buyer(counted),
    costliest: costliest(all_moves),
  }
}

fn Period.has(self, day: time.Date, today: time.Date) -> Bool {
  match self {
    :last_90_days => time.days_between(day, today) < 90
    :this_year => day.year == today.year
    :last_year => day.year == today.year - 1
    :all_time => true
  }
}

fn by_load(counted: [CountedSale]) -> List<LoadResult> {
  claim every id: Int {
    result.count(it => it.id == id) == if counted.any(it => it.load_id == id) { 1 } else { 0 }
  }

  claim every load in result {
    is_sum_of(load.totals, counted.filter(it => it.load_id == load.id))
  }

  groups = counted.group_by(it => it.load_id)
  prove every id, sold in groups { sold[0].load_id == id }
  prove every id: Int { groups.has(id) == counted.any(it => it.load_id == id) }
  var bars = List<LoadResult>()
  for id, sold in groups {
    invariant every other: Int {
      bars.count(it => it.id == other)
        == if groups.has(other) and not _rest.has(other) { 1 } else { 0 }
    }

    invariant every bar in bars {
      is_sum_of(bar.totals, counted.filter(it => it.load_id == bar.id))
    }

    buyers = names.distinct(sold.map(it => Text(it.sale.buyer)))
    bars.push(LoadResult { id, buyers, sold_on: sold[0].sale.sold_on, totals: total_of(sold) })
  }

  bars.sorted_by(it => it.sold_on)
}

fn by_buyer(counted: [CountedSale]) -> List<BuyerResult> {
  claim every buyer in result { buyer.sums_up(counted) }
  claim every figure: Figure {
    result.sum(it => figure.of(it.totals)) == counted.sum(it => figure.of(it.totals))
  }

  groups = counted.group_by(it => names.key_of(it.sale.buyer))
  buyers = groups.map((_, theirs) => BuyerResult {
    buyer: theirs.sorted_by(it => it.sale.sold_on)[0].sale.buyer,
    load_count: Set.of(theirs.map(it => it.load_id)).size,
    totals: total_of(theirs),
  })

  prove every figure: Figure {
    buyers.sum(it => figure.of(it.totals)) == counted.sum(it => figure.of(it.totals))
  } by {
    sum_by_groups(counted, it => names.key_of(it.sale.buyer), groups, it => figure.of(it.totals))
  }

  buyers.sorted_by(it => -it.totals.weighed_in)
}

fn total_of(counted: [CountedSale]) -> Totals {
  claim is_sum_of(result, counted)

  add_up(counted.map(it => it.totals))
}

// Merges the downgrades and losses that are between the same grades, and keeps the worst.
fn costliest(all_moves: [Move]) -> List<Move> {
  var merged = Map<(Int?, Int?), Move>()
  for move in all_moves {
    if move.fate is :in_grade | :extra { continue }
    edit total = merged.get_or_insert((move.from, move.to), Move { ..move, grams: 0, amount: 0 })
    total.grams += move.grams
    total.amount += move.amount
  }

  // A downgrade between grades of one price is free, and is listed like any other.
  var worst = merged.values().filter(move => move.amount < 0 or move.fate is :downgraded)
  worst.sort_by(move => move.amount)
  worst.truncate(costliest_count)
  worst
}

// ## For the claims

spec fn times_listed(counted: [CountedSale], load_id: Int, sale: Sale) -> Int {
  counted.count(it => it.load_id == load_id and it.sale == sale)
}

spec fn times_counted(row: Load?, sale: Sale, period: Period, today: time.Date) -> Int {
  load = row else return 0
  if load.is_open or not period.has(sale.sold_on, today) { return 0 }
  load.sales.count(it => it == sale)
}

spec fn is_sum_of(totals: Totals, counted: [CountedSale]) -> Bool {
  every figure: Figure { figure.of(totals) == counted.sum(it => figure.of(it.totals)) }
}

// Whether this row has all of its buyer's sales, and nobody else's, and counts each load once.
spec fn BuyerResult.sums_up(self, counted: [CountedSale]) -> Bool {
  theirs = counted.filter(it => names.key_of(it.sale.buyer) == names.key_of(@buyer))
  @load_count == Set.of(theirs.map(it => it.load_id)).size and is_sum_of(@totals, theirs)
}
