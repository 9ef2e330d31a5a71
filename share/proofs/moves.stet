// What the proof of `moves_in` needs.
part of moves

spec fn has_each_of(
  moves: [Move],
  downgrades: [Downgrade],
  outcomes: [Outcome],
  family_id: Int,
  id: Int,
) -> Bool {
  leaving =
    downgrades.sum(it => if is_grade_at(outcomes, it.from, family_id, id) { it.grams } else { 0 })
  reaching =
    downgrades.sum(it => if is_grade_at(outcomes, it.to, family_id, id) { it.grams } else { 0 })
  grams_from(moves, id, :downgraded) == leaving and grams_to(moves, id, :downgraded) == reaching
}

spec fn is_grade_at(outcomes: [Outcome], at: Int, family_id: Int, id: Int) -> Bool {
  outcomes.get(at) is some(it) and it.line.family_id == family_id and it.line.grade_id == id
}

// A grade's downgrades come to the same, whether they're added up one by one or line by line. This
// is an induction over the first `count` lines.
proof fn downgrades_add_up(comparison: Comparison, family_id: Int, id: Int, count: Int) {
  require 0 <= count <= comparison.outcomes.size

  spec outcomes = comparison.outcomes[..count]
  claim total(outcomes, family_id, id, it => it.downgraded)
    == comparison.downgrades.sum(it => if is_grade_at(outcomes, it.from, family_id, id) {
      it.grams
    } else {
      0
    })

  claim total(outcomes, family_id, id, it => it.arrived)
    == comparison.downgrades.sum(it => if is_grade_at(outcomes, it.to, family_id, id) {
      it.grams
    } else {
      0
    })

  if count > 0 { downgrades_add_up(comparison, family_id, id, count - 1) }
}

proof fn same_grams(shown: [Move], moves: [Move], id: Int) {
  require moves.all(it => it.grams >= 0), is_permutation(shown, moves.filter(it => it.grams > 0))
  claim every fate: Fate { grams_from(shown, id, fate) == grams_from(moves, id, fate) }
  claim every fate: Fate { grams_to(shown, id, fate) == grams_to(moves, id, fate) }
}

proof fn fates_add_up(moves: [Move], comparison: Comparison, family_id: Int, id: Int) {
  spec outcomes = comparison.outcomes

  require every move in moves {
    (move.from is none) == (move.fate is :extra) and (move.to is none) == (move.fate is :lost)
  }

  require every move in moves {
    if move.fate is :in_grade { move.from == move.to }
  }

  require has_downgrades(moves, outcomes, family_id, id),
    has_the_rest(moves, outcomes, family_id, id)

  claim has_both_weights(moves, outcomes, family_id, id)

  prove moves.sum(it => if it.from == id { it.grams } else { 0 })
    == grams_from(moves, id, :in_grade)
      + grams_from(moves, id, :downgraded)
      + grams_from(moves, id, :lost)
  prove moves.sum(it => if it.to == id { it.grams } else { 0 })
    == grams_from(moves, id, :in_grade)
      + grams_to(moves, id, :downgraded)
      + grams_to(moves, id, :extra)
}
