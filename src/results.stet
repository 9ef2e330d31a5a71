// The results of all the loads in a period, so that a group can see what keeps happening.
import fields
import time
import unicode
import server/backend { Now, User }
import ../share/comparison { Totals, compare }
import ../share/moves { Move, moves_in }
import ./access
import ./dates
import ./state { State }

pub type Period = last_90_days | this_year | last_year | all_time

pub data LoadResult { key id: Int, buyer: Text, sent_on: time.Date, totals: Totals }
pub data BuyerResult { buyer: Text, load_count: Int, totals: Totals }

pub BuyerResult is fields.Fields

// The loads go from oldest to newest, and the buyer who took the most comes first.
pub data Report {
  totals: Totals,
  loads: List<LoadResult>,
  buyers: List<BuyerResult>,
  costliest: List<Move>,
}

const costliest_count = 6

export query over(user: User, db: State, now: Now, period: Period) -> Report {
  member = access.member(user)
  family_ids = access.families(db, member).keys()
  var loads = List<LoadResult>(), all_moves = List<Move>()
  for id, load in access.loads(db, member) {
    if not period.has(load.sent_on, today: dates.today(now)) { continue }
    lines = load.lines() else continue

    // Each load is compared by itself, so one's surplus never explains another's shortage.
    compared = compare(lines)
    loads.push(LoadResult {
      id,
      buyer: load.buyer,
      sent_on: load.sent_on,
      totals: compared.totals(),
    })

    for family_id in family_ids { all_moves.append(moves_in(compared, family_id)) }
  }

  loads.sort_by(load => load.sent_on)
  Report { totals: add_up(loads), buyers: by_buyer(loads), costliest: costliest(all_moves), loads }
}

fn Period.has(self, day: time.Date, today: time.Date) -> Bool {
  match self {
    :last_90_days => time.days_between(day, today) < 90
    :this_year => day.year == today.year
    :last_year => day.year == today.year - 1
    :all_time => true
  }
}

fn by_buyer(loads: [LoadResult]) -> List<BuyerResult> {
  var groups = Map<Text, List<LoadResult>>()
  for load in loads { groups.get_or_insert(buyer_key(load.buyer), []).push(load) }

  buyers = groups.map((_, theirs) => BuyerResult {
    buyer: theirs[0].buyer,
    load_count: theirs.size,
    totals: add_up(theirs),
  })

  buyers.sorted_by(it => -it.totals.weighed_in)
}

// By itself, `name_key` only ignores the spaces at a name's ends.
fn buyer_key(name: Str) -> Text { unicode.name_key(unicode.words(name).join("")) }

// Merges the downgrades and losses that are between the same grades, and keeps the worst.
fn costliest(all_moves: [Move]) -> List<Move> {
  var merged = Map<(Int?, Int?), Move>()
  for move in all_moves {
    if move.amount >= 0 { continue }
    edit total = merged.get_or_insert((move.from, move.to), Move { ..move, grams: 0, amount: 0 })
    total.grams += move.grams
    total.amount += move.amount
  }

  var worst = merged.values().sorted_by(move => move.amount)
  worst.truncate(costliest_count)
  worst
}

fn add_up(loads: [LoadResult]) -> Totals {
  Totals {
    weighed_in: loads.sum(it => it.totals.weighed_in),
    in_grade: loads.sum(it => it.totals.in_grade),
    downgraded: loads.sum(it => it.totals.downgraded),
    lost: loads.sum(it => it.totals.lost),
    extra: loads.sum(it => it.totals.extra),
    worth: loads.sum(it => it.totals.worth),
    downgrade_cost: loads.sum(it => it.totals.downgrade_cost),
    lost_cost: loads.sum(it => it.totals.lost_cost),
    extra_value: loads.sum(it => it.totals.extra_value),
    paid: loads.sum(it => it.totals.paid),
  }
}
