// A comparison as a list of weights, each with where it came from and where it went.
import ./comparison { Comparison }

pub type Fate = in_grade | downgraded | lost | extra

// `from` and `to` are grades' ids. Lost weight goes to no grade, and extra weight comes from none.
// `amount` is what this did to the load's price.
pub data Move { fate: Fate, from: Int?, to: Int?, grams: Int, amount: Int }

// These are in the order of their fates, and then the costliest comes first.
pub fn moves_in(comparison: Comparison, family_id: Int) -> List<Move> {
  var moves = List<Move>()
  for downgrade in comparison.downgrades {
    (from, to) = (comparison.outcomes[downgrade.from].line, comparison.outcomes[downgrade.to].line)
    if from.family_id != family_id { continue }
    moves.push(Move(:downgraded, from.grade_id, to.grade_id, downgrade.grams, -downgrade.cost))
  }

  for outcome in comparison.outcomes {
    if outcome.line.family_id != family_id { continue }
    (id, price) = (outcome.line.grade_id, outcome.line.price)
    moves.push(Move(:in_grade, id, id, outcome.in_grade, 0))
    moves.push(Move(:lost, id, none, outcome.lost, -outcome.lost * price))
    moves.push(Move(:extra, none, id, outcome.extra, outcome.extra * price))
  }

  moves.filter(move => move.grams > 0).sorted_by(move => (Int(move.fate), move.amount))
}

fn Move.new(fate: Fate, from: Int?, to: Int?, grams: Int, amount: Int) -> Move {
  Move { fate, from, to, grams, amount }
}
