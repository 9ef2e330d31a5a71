// A comparison as a list of weights, each with where it came from and where it went.
part proofs/moves

import ./comparison { Comparison, Downgrade, Line, Outcome, is_better }

pub type Fate = in_grade | downgraded | lost | extra

// `from` and `to` are grades' ids. Lost weight goes to no grade, and extra weight comes from none.
// `amount` is what this did to what the sale came to.
pub data Move { fate: Fate, from: Int?, to: Int?, grams: Int, amount: Int }

// These are in the order of their fates, and then the costliest comes first.
pub fn moves_in(comparison: Comparison, family_id: Int) -> List<Move> {
  spec outcomes = comparison.outcomes

  // No gram is dropped or shown twice.
  claim every id: Int { has_both_weights(result, outcomes, family_id, id) }

  // Each of those grams has the fate that the comparison gave it.
  claim every id: Int { has_downgrades(result, outcomes, family_id, id) }
  claim every id: Int { has_the_rest(result, outcomes, family_id, id) }

  claim every move in result { move.grams > 0 and move.is_within(outcomes, family_id) }
  claim every i in 1..result.size {
    (Int(result[i - 1].fate), result[i - 1].amount) <= (Int(result[i].fate), result[i].amount)
  }

  var moves = List<Move>()
  for done, downgrade in comparison.downgrades {
    invariant every move in moves {
      move.fate is :downgraded and move.grams > 0 and move.is_within(outcomes, family_id)
    }

    invariant every id: Int {
      has_each_of(moves, comparison.downgrades[..done], outcomes, family_id, id)
    }

    (from, to) = (comparison.outcomes[downgrade.from].line, comparison.outcomes[downgrade.to].line)
    if from.family_id != family_id { continue }
    moves.push(Move(:downgraded, from.grade_id, to.grade_id, downgrade.grams, -downgrade.cost))
  }

  prove every id: Int { has_downgrades(moves, outcomes, family_id, id) } by {
    downgrades_add_up(comparison, family_id, id, outcomes.size)
  }

  for done, outcome in comparison.outcomes {
    invariant every move in moves { move.grams >= 0 and move.is_within(outcomes, family_id) }
    invariant every id: Int { has_downgrades(moves, outcomes, family_id, id) }
    invariant every id: Int { has_the_rest(moves, outcomes[..done], family_id, id) }

    if outcome.line.family_id != family_id { continue }
    (id, price) = (outcome.line.grade_id, outcome.line.price)
    moves.push(Move(:in_grade, id, id, outcome.in_grade, 0))
    moves.push(Move(:lost, id, none, outcome.lost, -outcome.lost * price))
    moves.push(Move(:extra, none, id, outcome.extra, outcome.extra * price))
  }

  shown = moves.filter(move => move.grams > 0).sorted_by(move => (Int(move.fate), move.amount))
  prove every id: Int {
    has_downgrades(shown, outcomes, family_id, id) and has_the_rest(shown, outcomes, family_id, id)
  } by {
    same_grams(shown, moves, id)
  }

  prove every id: Int { has_both_weights(shown, outcomes, family_id, id) } by {
    fates_add_up(shown, comparison, family_id, id)
  }

  shown
}

fn Move.new(fate: Fate, from: Int?, to: Int?, grams: Int, amount: Int) -> Move {
  Move { fate, from, to, grams, amount }
}

// ## For the claims

spec fn grams_from(moves: [Move], grade_id: Int, fate: Fate) -> Int {
  moves.sum(it => if it.from == grade_id and it.fate == fate { it.grams } else { 0 })
}

spec fn grams_to(moves: [Move], grade_id: Int, fate: Fate) -> Int {
  moves.sum(it => if it.to == grade_id and it.fate == fate { it.grams } else { 0 })
}

// One figure of a grade's outcome, or 0 if the family has no such grade.
spec fn total(outcomes: [Outcome], family_id: Int, id: Int, figure: fn(Outcome) -> Int) -> Int {
  outcomes.sum(it => if it.line.family_id == family_id and it.line.grade_id == id {
    figure(it)
  } else {
    0
  })
}

// What leaves a grade is what was collected of it, and what reaches it is what the buyer weighed.
spec fn has_both_weights(moves: [Move], outcomes: [Outcome], family_id: Int, id: Int) -> Bool {
  leaving = moves.sum(it => if it.from == id { it.grams } else { 0 })
  reaching = moves.sum(it => if it.to == id { it.grams } else { 0 })
  leaving == total(outcomes, family_id, id, it => it.line.weighed_in)
    and reaching == total(outcomes, family_id, id, it => it.line.weighed_out)
}

spec fn has_downgrades(moves: [Move], outcomes: [Outcome], family_id: Int, id: Int) -> Bool {
  grams_from(moves, id, :downgraded) == total(outcomes, family_id, id, it => it.downgraded)
    and grams_to(moves, id, :downgraded) == total(outcomes, family_id, id, it => it.arrived)
}

spec fn has_the_rest(moves: [Move], outcomes: [Outcome], family_id: Int, id: Int) -> Bool {
  grams_from(moves, id, :in_grade) == total(outcomes, family_id, id, it => it.in_grade)
    and grams_from(moves, id, :lost) == total(outcomes, family_id, id, it => it.lost)
    and grams_to(moves, id, :extra) == total(outcomes, family_id, id, it => it.extra)
}

spec fn Move.is_within(self, outcomes: [Outcome], family_id: Int) -> Bool {
  any from in outcomes {
    any to in outcomes {
      from.line.family_id == family_id
        and to.line.family_id == family_id
        and @is_between(from.line, to.line)
    }
  }
}

// Whether a move names these grades and goes by their prices, as far as its fate has any.
spec fn Move.is_between(self, from: Line, to: Line) -> Bool {
  match @fate {
    :in_grade => @from == from.grade_id and @to == @from and @amount == 0
    :downgraded => @from == from.grade_id
      and @to == to.grade_id
      and is_better(from, to)
      and @amount == -@grams * (from.price - to.price)
    :lost => @from == from.grade_id and @to is none and @amount == -@grams * from.price
    :extra => @from is none and @to == to.grade_id and @amount == @grams * to.price
  }
}
