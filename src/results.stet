// The results of all the loads in a period, so that a group can see what keeps happening.
import fields
import time
import server/backend { Now, User }
import ../share/comparison { Totals, compare }
import ../share/moves { Move, moves_in }
import ../share/totals { Figure, add_up }
import ./access
import ./dates
import ./names
import ./state { Load, State }

pub type Period = last_90_days | this_year | last_year | all_time

pub data LoadResult { key id: Int, buyer: Text, sent_on: time.Date, totals: Totals }
pub data BuyerResult { buyer: Text, load_count: Int, totals: Totals }

pub BuyerResult is fields.Fields

// The loads go from oldest to newest, and the buyer who took the most comes first.
pub data Report {
  totals: Totals,
  loads: List<LoadResult>,
  buyers: List<BuyerResult>,
  costliest: List<Move>,
}

const costliest_count = 6

export query over(user: User, db: State, now: Now, period: Period) -> Report {
  member = access.member(user)
  report(access.loads(db, member), access.families(db, member).keys(), period, dates.today(now))
}

fn report(saved: Map<Int, Load>, family_ids: [Int], period: Period, today: time.Date) -> Report {
  // It lists each weighed load of the period once, and no others.
  claim every id: Int {
    is_counted =
      saved.get(id) is some(load) and not load.is_open and period.has(load.sent_on, today)
    result.loads.count(it => it.id == id) == if is_counted { 1 } else { 0 }
  }

  claim every listed in result.loads { saved.get(listed.id) is some(load) and listed.is_of(load) }
  claim is_sum_of(result.totals, result.loads)

  // The buyers' rows come to the same, so no load is missed or counted under two of them.
  claim every figure: Figure {
    result.buyers.sum(it => figure.of(it.totals)) == figure.of(result.totals)
  }

  claim every buyer in result.buyers { buyer.sums_up(result.loads) }

  var loads = List<LoadResult>(), all_moves = List<Move>()
  for id, load in saved {
    if not period.has(load.sent_on, today) { continue }
    sale = load.counted_sales().first() else continue

    // Each load is compared by itself, so one's surplus never explains another's shortage.
    compared = compare(sale.lines)
    loads.push(LoadResult {
      id,
      buyer: load.buyer,
      sent_on: load.sent_on,
      totals: compared.totals(),
    })

    for family_id in family_ids { all_moves.append(moves_in(compared, family_id)) }
  }

  loads.sort_by(load => load.sent_on)
  Report {
    totals: add_up(loads.map(it => it.totals)),
    buyers: by_buyer(loads),
    costliest: costliest(all_moves),
    loads,
  }
}

fn Period.has(self, day: time.Date, today: time.Date) -> Bool {
  match self {
    :last_90_days => time.days_between(day, today) < 90
    :this_year => day.year == today.year
    :last_year => day.year == today.year - 1
    :all_time => true
  }
}

fn by_buyer(loads: [LoadResult]) -> List<BuyerResult> {
  claim every buyer in result { buyer.sums_up(loads) }
  claim every figure: Figure {
    result.sum(it => figure.of(it.totals)) == loads.sum(it => figure.of(it.totals))
  }

  groups = loads.group_by(load => names.key_of(load.buyer))
  buyers = groups.map((_, theirs) => BuyerResult {
    buyer: theirs[0].buyer,
    load_count: theirs.size,
    totals: add_up(theirs.map(it => it.totals)),
  })

  prove every figure: Figure {
    buyers.sum(it => figure.of(it.totals)) == loads.sum(it => figure.of(it.totals))
  } by {
    sum_by_groups(loads, load => names.key_of(load.buyer), groups, it => figure.of(it.totals))
  }

  buyers.sorted_by(it => -it.totals.weighed_in)
}

// Merges the downgrades and losses that are between the same grades, and keeps the worst.
fn costliest(all_moves: [Move]) -> List<Move> {
  var merged = Map<(Int?, Int?), Move>()
  for move in all_moves {
    if move.fate is :in_grade | :extra { continue }
    edit total = merged.get_or_insert((move.from, move.to), Move { ..move, grams: 0, amount: 0 })
    total.grams += move.grams
    total.amount += move.amount
  }

  // A downgrade between grades of one price is free, and is listed like any other.
  var worst = merged.values().filter(move => move.amount < 0 or move.fate is :downgraded)
  worst.sort_by(move => move.amount)
  worst.truncate(costliest_count)
  worst
}

// ## For the claims

spec fn is_sum_of(totals: Totals, loads: [LoadResult]) -> Bool {
  every figure: Figure { figure.of(totals) == loads.sum(it => figure.of(it.totals)) }
}

// Whether this row has all of its buyer's loads, and nobody else's.
spec fn BuyerResult.sums_up(self, loads: [LoadResult]) -> Bool {
  theirs = loads.filter(it => names.key_of(it.buyer) == names.key_of(@buyer))
  @load_count == theirs.size and is_sum_of(@totals, theirs)
}

spec fn LoadResult.is_of(self, load: Load) -> Bool {
  @buyer == load.buyer
    and @sent_on == load.sent_on
    and load.sales.first() is some(sale)
    and @totals == compare(sale.lines).totals()
}
