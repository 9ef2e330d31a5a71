import ../../share/comparison { Line, compare }
import ../../share/moves { moves_in }

test "each ribbon is as tall as its weight, and runs between the right nodes" {
  // The first family has 150 g in all, so a gram is a pixel.
  comparison = compare([
    Line { grade_id: 8, family_id: 1, price: 1, weighed_in: 50, weighed_out: 80 },
    Line { grade_id: 7, family_id: 1, price: 4, weighed_in: 100, weighed_out: 60 },
    Line { grade_id: 9, family_id: 2, price: 1, weighed_in: 5, weighed_out: 6 },
  ])
  flow = lay_out(moves_in(comparison, 1), [7, 8])
  expect flow.sources.map(it => (it.top, it.height)) == [(4.0, 100.0), (112.0, 50.0)]
  expect flow.targets.map(it => (it.top, it.height)) == [(4.0, 60.0), (72.0, 80.0), (173.0, 10.0)]
  expect flow.ribbons == [
    Ribbon { fate: :in_grade, left: 4.0, right: 4.0, height: 60.0 },
    Ribbon { fate: :downgraded, left: 64.0, right: 72.0, height: 30.0 },
    Ribbon { fate: :lost, left: 94.0, right: 173.0, height: 10.0 },
    Ribbon { fate: :in_grade, left: 112.0, right: 102.0, height: 50.0 },
  ]
}
