import ./comparison { compare }

fn line(grade_id: Int, family_id: Int, price: Size, weighed_in: Size, weighed_out: Size) -> Line {
  Line { grade_id, family_id, price, weighed_in, weighed_out }
}

test "a family's moves are listed by fate, costliest first, and leave out other families" {
  compared = compare([
    line(11, 1, 9, 10, 4),
    line(21, 2, 8, 5, 0),
    line(12, 1, 4, 5, 0),
    line(13, 1, 1, 0, 7),
    line(14, 1, 12, 0, 1),
    line(22, 2, 2, 0, 5),
  ])
  expect moves_in(compared, 1) == [
    Move(:in_grade, 11, 11, 4, 0),
    Move(:downgraded, 11, 13, 2, -16),
    Move(:downgraded, 12, 13, 5, -15),
    Move(:lost, 11, none, 4, -36),
    Move(:extra, none, 14, 1, 12),
  ]
  expect moves_in(compared, 2) == [Move(:downgraded, 21, 22, 5, -30)]
  expect moves_in(compared, 3).is_empty()
}

type Small = Int where 0 <= it <= 6
type FamilyId = Int where 1 <= it <= 2

test "the families' moves come to the load's totals, and no pair of grades is listed twice" (
  rows: List<(FamilyId, Small, Small, Small)>,
) {
  compared =
    compare(List.filled_by(rows.size, i => line(i, rows[i].0, rows[i].1, rows[i].2, rows[i].3)))
  (moves, totals) = (moves_in(compared, 1) + moves_in(compared, 2), compared.totals())
  by_fate = Fate.all.map(fate => moves.filter(it => it.fate == fate))
  expect by_fate.map(group => group.sum(it => it.grams))
    == [totals.in_grade, totals.downgraded, totals.lost, totals.extra]
  expect by_fate.map(group => group.sum(it => it.amount))
    == [0, -totals.downgrade_cost, -totals.lost_cost, totals.extra_value]
  expect Set.of(moves.map(it => (it.from, it.to))).size == moves.size
}
