import random

const plastic = 1
const paper = 2

fn line(family_id: Int, price: Size, weighed_in: Size, weighed_out: Size) -> Line {
  Line { grade_id: 0, family_id, price, weighed_in, weighed_out }
}

fn moves(comparison: Comparison) -> List<(Int, Int, Int)> {
  comparison.downgrades.map(it => (Int(it.from), Int(it.to), Int(it.grams)))
}

test "a shortage is downgraded as far as a cheaper surplus goes, and the rest is lost" {
  result = compare([line(plastic, 4_000, 50_000, 40_000), line(plastic, 1_500, 20_000, 27_000)])
  expect moves(result) == [(0, 1, 7_000)]
  expect result.outcomes.map(it => it.in_grade) == [40_000, 20_000]
  expect result.outcomes.map(it => it.lost) == [3_000, 0]
  totals = result.totals()
  expect (totals.worth, totals.paid) == (230_000_000, 200_500_000)
  expect (totals.downgrade_cost, totals.lost_cost) == (17_500_000, 12_000_000)
}

test "a surplus explains nothing in another family, in a better grade or in one that's no worse" {
  surplus = each(line(paper, 1_000, 0, 9), line(plastic, 5_000, 0, 9), line(plastic, 4_000, 0, 9))
  result = compare([line(plastic, 4_000, 10, 1), surplus])
  expect result.downgrades.is_empty()
  expect result.outcomes[0].lost == 9 and result.outcomes[1].extra == 9
  expect result.totals().extra_value == 9 * surplus.price
}

test "a surplus comes first from the shortage that's nearest in price" {
  result = compare([line(plastic, 9, 10, 5), line(plastic, 1, 0, 6), line(plastic, 4, 10, 5)])
  expect moves(result) == [(2, 1, 5), (0, 1, 1)]
}

test "a shortage goes first to the best-paid surplus" {
  result = compare([line(plastic, 1, 0, 5), line(plastic, 9, 10, 4), line(plastic, 4, 0, 5)])
  expect moves(result) == [(1, 2, 5), (1, 0, 1)]
}

test "if two shortages or two surpluses tie in price, the earlier line goes first" {
  (short, over) = (line(plastic, 9, 10, 5), line(plastic, 4, 0, 3))
  expect moves(compare([short, over, short])) == [(0, 1, 3)]
  expect moves(compare([over, short, over])) == [(1, 0, 3), (1, 2, 2)]
  expect moves(compare([over, over, short, short])) == [(2, 0, 3), (2, 1, 2), (3, 1, 1)]
}

test "at one price, the usually dearer grade is better, and stands just above the other" {
  clear = Line { ..line(plastic, 4_000, 10, 0), usual_price: 4_000 }
  colored = Line { ..line(plastic, 2_500, 10, 0), usual_price: 2_500 }
  mixed = Line { ..line(plastic, 2_500, 20, 30), usual_price: 1_500 }
  totals = compare([clear, colored, mixed]).totals()
  expect (totals.downgraded, totals.downgrade_cost, totals.lost_cost) == (10, 0, 40_000)
}

test "a receipt that was saved without usual prices keeps its figures" {
  lines = [line(plastic, 4_000, 10, 0), line(plastic, 2_500, 10, 0), line(plastic, 2_500, 20, 30)]
  totals = compare(lines).totals()
  expect (totals.downgraded, totals.downgrade_cost, totals.lost_cost) == (10, 15_000, 25_000)
}

test "the order of matching decides what each kind of difference costs" {
  // 5 g go down by Rp3 and 1 g by Rp8, which leaves 4 g lost at Rp9.
  short =
    compare([line(plastic, 9, 10, 5), line(plastic, 1, 0, 6), line(plastic, 4, 10, 5)]).totals()
  expect (short.downgrade_cost, short.lost_cost, short.extra_value) == (23, 36, 0)

  // 5 g go down by Rp5 and 1 g by Rp8, which leaves 4 g extra at Rp1.
  over = compare([line(plastic, 1, 0, 5), line(plastic, 9, 10, 4), line(plastic, 4, 0, 5)]).totals()
  expect (over.downgrade_cost, over.lost_cost, over.extra_value) == (33, 0, 4)
}

test "with no lines there's nothing to explain" {
  expect compare([]) == Comparison { outcomes: [], downgrades: [] }
}

type Small = Int where 0 <= it <= 6

// Whatever price we pick, each downgraded gram either left a grade above it or came into a grade
// below it. The tightest of those limits is the most that any matching could explain.
test "no other matching would explain more of a family's weight" (
  rows: List<(Small, Small, Small)>,
) {
  lines = rows.map(row => line(plastic, row.0, row.1, row.2))
  limits = List.filled_by(7, price => lines.sum(it => {
    shortage = it.weighed_in - it.weighed_out
    if it.price > price {
      max(0, shortage)
    } else if it.price < price {
      max(0, -shortage)
    } else {
      0
    }
  }))

  expect limits.min() == compare(lines).downgrades.sum(it => it.grams)
}

// With so few families and prices, most sales have a tie.
type SmallPrice = Int where 0 <= it <= 3

data SmallLine {
  is_paper: Bool,
  price: SmallPrice,
  usual_price: SmallPrice,
  weighed_in: Small,
  weighed_out: Small,
}

fn lines_of(rows: [SmallLine]) -> List<Line> {
  rows.map(it => Line {
    ..line(if it.is_paper { paper } else { plastic }, it.price, it.weighed_in, it.weighed_out),
    usual_price: it.usual_price,
  })
}

// From 0 to 15. No usual price makes up for a rupiah in this sale.
fn standing(line: Line) -> Int { line.price * 4 + line.usual_price }

// Follows NOTES.md a gram at a time, and lists the lines that each downgraded gram goes between.
fn match_by_hand(lines: [Line]) -> List<(Int, Int)> {
  var surplus = lines.map(it => it.weighed_out - it.weighed_in), grams = List<(Int, Int)>()
  for paid in reverse 0..=15 {
    for to, cheaper in lines {
      if standing(cheaper) != paid { continue }
      for hoped in paid + 1..=15 {
        for from, better in lines {
          if standing(better) != hoped or better.family_id != cheaper.family_id { continue }
          while surplus[from] < 0 and surplus[to] > 0 {
            surplus[from] += 1
            surplus[to] -= 1
            grams.push((from, to))
          }
        }
      }
    }
  }

  grams
}

test "the matching is the one that's found a gram at a time" (rows: List<SmallLine>) {
  lines = lines_of(rows)
  grams = moves(compare(lines)).flat_map(((from, to, count)) => List.filled(count, (from, to)))
  expect grams.sorted() == match_by_hand(lines).sorted()
}

test "how a tie is broken changes none of a sale's totals" (rows: List<SmallLine>, seed: u64) {
  var shuffled = lines_of(rows), rng = random.new(seed)
  rng.shuffle(edit shuffled)
  expect compare(shuffled).totals() == compare(lines_of(rows)).totals()
}

test "two receipts have the same figures just if they only differ in usual prices that change nothing" (
  rows: List<(SmallLine, SmallPrice)>,
) {
  lines = lines_of(rows.map(row => row.0))
  repriced = lines_of(rows.map(row => SmallLine { ..row.0, usual_price: row.1 }))
  expect have_same_figures(lines, repriced)
    == (match_by_hand(lines).sorted() == match_by_hand(repriced).sorted())
  expect have_same_figures(lines, lines.map(it => Line { ..it, price: it.price + 1 }))
    == lines.is_empty()
}
