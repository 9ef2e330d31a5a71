// The totals that saving a sale's form would give, from what has been typed so far.
import editing { Draft }
import ../../share/comparison { Line, Totals, are_same_receipt, compare }
import ../../share/sales { Sale }
import ../../src/materials { Family }
import ../../src/weighing { BuyerLine }

// A sale that's being corrected keeps its figures until a grade, a weight or a price is changed.
pub fn typed_totals(
  form: Draft<List<BuyerLine>>,
  family_ids: [Int],
  families: [Family],
  correcting: Sale? = none,
) -> Totals {
  ticked = families.filter(family => family_ids.has(family.id))
  lines = typed_lines(form.filter_map(line => line.value()), ticked)
    .filter(line => line.weighed_in > 0 or line.weighed_out > 0)
  if correcting is some(sale) and are_same_receipt(sale.lines, lines) { return sale.totals() }
  compare(lines).totals()
}

// The lines that have a weight so far. The rest are left out, so that they don't show as lost.
fn typed_lines(form: [BuyerLine], families: [Family]) -> List<Line> {
  form.filter_map(line => {
    family = try families.first_where(it => it.grades.any(grade => grade.id == line.grade_id))
    grade = try family.grades.first_where(it => it.id == line.grade_id)
    BuyerLine { grade_id, weighed_in, weight, price } = line
    some(Line {
      grade_id,
      family_id: family.id,
      price,
      usual_price: grade.details.price,
      weighed_in,
      weighed_out: (try weight).grams,
    })
  })
}
