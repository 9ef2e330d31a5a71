const plastic = 1
const paper = 2

fn line(family_id: Int, price: Size, weighed_in: Size, weighed_out: Size) -> Line {
  Line { grade_id: 0, family_id, price, weighed_in, weighed_out }
}

fn moves(comparison: Comparison) -> List<(Int, Int, Int)> {
  comparison.downgrades.map(it => (Int(it.from), Int(it.to), Int(it.grams)))
}

test "a shortage is downgraded as far as a cheaper surplus goes, and the rest is lost" {
  result = compare([line(plastic, 4_000, 50_000, 40_000), line(plastic, 1_500, 20_000, 27_000)])
  expect moves(result) == [(0, 1, 7_000)]
  expect result.outcomes.map(it => it.in_grade) == [40_000, 20_000]
  expect result.outcomes.map(it => it.lost) == [3_000, 0]
  totals = result.totals()
  expect (totals.worth, totals.paid) == (230_000_000, 200_500_000)
  expect (totals.downgrade_cost, totals.lost_cost) == (17_500_000, 12_000_000)
}

test "a surplus explains nothing in another family, in a better grade or at the same price" {
  surplus = each(line(paper, 1_000, 0, 9), line(plastic, 5_000, 0, 9), line(plastic, 4_000, 0, 9))
  result = compare([line(plastic, 4_000, 10, 1), surplus])
  expect result.downgrades.is_empty()
  expect result.outcomes[0].lost == 9 and result.outcomes[1].extra == 9
  expect result.totals().extra_value == 9 * surplus.price
}

test "a surplus comes first from the shortage that's nearest in price" {
  result = compare([line(plastic, 9, 10, 5), line(plastic, 1, 0, 6), line(plastic, 4, 10, 5)])
  expect moves(result) == [(2, 1, 5), (0, 1, 1)]
}

test "a shortage goes first to the best-paid surplus" {
  result = compare([line(plastic, 1, 0, 5), line(plastic, 9, 10, 4), line(plastic, 4, 0, 5)])
  expect moves(result) == [(1, 2, 5), (1, 0, 1)]
}

test "with no lines there's nothing to explain" {
  expect compare([]) == Comparison { outcomes: [], downgrades: [] }
}

type Small = Int where 0 <= it <= 6

// Whatever price we pick, each downgraded gram either left a grade above it or came into a grade
// below it. The tightest of those limits is the most that any matching could explain.
test "no other matching would explain more of a family's weight" (
  rows: List<(Small, Small, Small)>,
) {
  lines = rows.map(row => line(plastic, row.0, row.1, row.2))
  limits = List.filled_by(7, price => lines.sum(it => {
    shortage = it.weighed_in - it.weighed_out
    if it.price > price {
      max(0, shortage)
    } else if it.price < price {
      max(0, -shortage)
    } else {
      0
    }
  }))

  expect limits.min() == compare(lines).downgrades.sum(it => it.grams)
}
