// Compares what was collected with what the buyer weighed, and works out what became of each gram.
// Weights are in grams and prices in rupiah per kilogram, so a weight times a price is an exact
// amount in thousandths of a rupiah.

// One grade in one sale. `usual_price` is from the price list as it was when the line was saved.
// Sales from before that was kept have 0 on every line, so it settles none of their ties.
pub data Line {
  grade_id: Int,
  family_id: Int,
  price: Size,
  usual_price: Size = 0,
  weighed_in: Size,
  weighed_out: Size,
}

// Sorting by this puts the better of two grades first.
pub fn Line.rank(self) -> (Int, Int) { (-@price, -@usual_price) }

// What became of a line. `arrived` is what the buyer moved into this grade from better ones, and
// `extra` is the rest of its surplus, which nothing explains.
pub data Outcome {
  line: Line,
  in_grade: Size,
  downgraded: Size,
  lost: Size,
  arrived: Size,
  extra: Size,
}

// `from` and `to` are positions among the lines.
pub data Downgrade { from: Size, to: Size, grams: Size, cost: Int }

// There's an outcome for each line, in the same order.
pub type Comparison {
  pub readonly outcomes: List<Outcome>,
  pub readonly downgrades: List<Downgrade>,
}
  // These hold wherever a Comparison goes, so whatever reports on one can rely on them.
  claim every outcome in @outcomes { accounts_for(outcome, outcome.line) }
  claim every move in @downgrades { @is_priced_step_down(move) }
  claim every move in @downgrades { move.cost >= 0 }  // None earns money.
  claim every i in 0..@outcomes.size { @lists_moves_of(i) }
  claim @outcomes.sum(it => it.downgraded) == @outcomes.sum(it => it.arrived)

// Five weights, and then five amounts. `worth` is what the collection would have fetched if the
// buyer had agreed with every weight.
pub data Totals {
  weighed_in: Int,
  in_grade: Int,
  downgraded: Int,
  lost: Int,
  extra: Int,
  worth: Int,
  downgrade_cost: Int,
  lost_cost: Int,
  extra_value: Int,
  paid: Int,
}

pub fn compare(lines: [Line]) -> Comparison {
  claim result.outcomes.size == lines.size
  claim every i in 0..lines.size { accounts_for(result.outcomes[i], lines[i]) }

  // Downgrading never crosses between families, and only goes from a better grade to a worse one.
  claim every move in result.downgrades {
    move.grams > 0 and is_step_down(lines, move.from, move.to)
  }

  // A grade's downgraded weight is just what's listed as leaving it, and likewise for what arrived.
  claim every i in 0..lines.size { result.lists_moves_of(i) }

  // Nothing is called lost while a worse grade of its family has a surplus left.
  claim every i in 0..lines.size {
    every j in 0..lines.size {
      if is_step_down(lines, i, j) {
        result.outcomes[i].lost == 0 or result.outcomes[j].extra == 0
      }
    }
  }

  // No pair of grades is passed over for one that should come later, which leaves just one
  // matching.
  claim every i in 0..lines.size {
    every j in 0..lines.size {
      if is_step_down(lines, i, j) { result.had_its_turn(lines, i, j) }
    }
  }

  // A downgrade costs the difference in price, and every rupiah is accounted for too.
  claim every move in result.downgrades {
    move.cost == move.grams * (lines[move.from].price - lines[move.to].price)
  }

  claim result.money_adds_up()

  var comparison = all_unexplained(lines)
  steps = steps_down(lines)
  for done, (from, to) in steps {
    invariant comparison.money_adds_up()
    invariant every k in 0..done { comparison.had_its_turn(lines, steps[k].0, steps[k].1) }
    invariant every move in comparison.downgrades {
      every k in done..steps.size { not must_precede(lines, steps[k], (move.from, move.to)) }
    }

    comparison.explain(from, to)
  }

  comparison
}

// Whether two sets of lines have the same grades, weights and prices, in any order.
pub fn are_same_receipt(a: [Line], b: [Line]) -> Bool {
  a.all(line => b.any(it => Line { ..it, usual_price: line.usual_price } == line))
    and b.all(line => a.any(it => Line { ..it, usual_price: line.usual_price } == line))
}

// Whether two sets of lines would give the same report. Their usual prices may still differ.
pub fn have_same_figures(a: [Line], b: [Line]) -> Bool {
  a.map(it => Line { ..it, usual_price: 0 }) == b.map(it => Line { ..it, usual_price: 0 })
    and compare(a).downgrades.sorted_by(it => (it.from, it.to))
      == compare(b).downgrades.sorted_by(it => (it.from, it.to))
}

pub fn Comparison.totals(self) -> Totals {
  claim result.weighed_in == @outcomes.sum(it => it.line.weighed_in)
  claim result.in_grade == @outcomes.sum(it => it.in_grade)
  claim result.downgraded == @outcomes.sum(it => it.downgraded)
  claim result.lost == @outcomes.sum(it => it.lost)
  claim result.extra == @outcomes.sum(it => it.extra)
  claim result.worth == @outcomes.sum(it => it.line.weighed_in * it.line.price)
  claim result.downgrade_cost == @downgrades.sum(it => it.cost)
  claim result.lost_cost == @outcomes.sum(it => it.lost * it.line.price)
  claim result.extra_value == @outcomes.sum(it => it.extra * it.line.price)
  claim result.paid == @outcomes.sum(it => it.line.weighed_out * it.line.price)
  claim result.in_grade + result.downgraded + result.lost == result.weighed_in
  claim if @money_adds_up() {
    result.worth - result.downgrade_cost - result.lost_cost + result.extra_value == result.paid
  }

  // The harm would be to blame the buyer's sorting for what went missing, or the other way round.
  // Downgraded weight still reached the buyer's scale, and lost weight didn't.
  spec weighed_out = @outcomes.sum(it => it.line.weighed_out)
  claim result.in_grade + result.downgraded + result.extra == weighed_out
  claim result.lost - result.extra == result.weighed_in - weighed_out

  // If the buyer found no surplus at all, nothing is put down to downgrading.
  claim if @outcomes.all(it => it.line.weighed_out <= it.line.weighed_in) {
    result.downgraded == 0 and result.downgrade_cost == 0
  }

  prove every move in @downgrades { @outcomes[move.to].arrived >= move.grams }
  Totals {
    weighed_in: @outcomes.sum(it => it.line.weighed_in),
    in_grade: @outcomes.sum(it => it.in_grade),
    downgraded: @outcomes.sum(it => it.downgraded),
    lost: @outcomes.sum(it => it.lost),
    extra: @outcomes.sum(it => it.extra),
    worth: @outcomes.sum(it => it.line.weighed_in * it.line.price),
    downgrade_cost: @downgrades.sum(it => it.cost),
    lost_cost: @outcomes.sum(it => it.lost * it.line.price),
    extra_value: @outcomes.sum(it => it.extra * it.line.price),
    paid: @outcomes.sum(it => it.line.weighed_out * it.line.price),
  }
}

// Every gram on either side is somewhere, and a grade counts as sold as far as both scales agree.
spec fn accounts_for(outcome: Outcome, line: Line) -> Bool {
  outcome.line == line
    and outcome.in_grade == min(line.weighed_in, line.weighed_out)
    and outcome.in_grade + outcome.downgraded + outcome.lost == line.weighed_in
    and outcome.in_grade + outcome.arrived + outcome.extra == line.weighed_out
}

// The sale's own prices decide, and the usual ones only settle a tie.
pub spec fn is_better(a: Line, b: Line) -> Bool {
  a.price > b.price or (a.price == b.price and a.usual_price > b.usual_price)
}

spec fn is_step_down(lines: [Line], from: Int, to: Int) -> Bool {
  0 <= from < lines.size
    and 0 <= to < lines.size
    and lines[from].family_id == lines[to].family_id
    and is_better(lines[from], lines[to])
}

// The best surplus is explained first, and from the nearest shortage above it. If neither of two
// grades is better, the earlier line goes first.
spec fn is_earlier_surplus(lines: [Line], a: Int, b: Int) -> Bool {
  is_better(lines[a], lines[b]) or (not is_better(lines[b], lines[a]) and a < b)
}

spec fn is_earlier_shortage(lines: [Line], a: Int, b: Int) -> Bool {
  is_better(lines[b], lines[a]) or (not is_better(lines[a], lines[b]) and a < b)
}

// Either all of this shortage went to this surplus or earlier ones, or else all of this surplus
// came from this shortage or earlier ones.
spec fn Comparison.had_its_turn(self, lines: [Line], from: Int, to: Int) -> Bool {
  is_shortage_spent = @outcomes[from].lost == 0 and every move in @downgrades {
    if move.from == from { not is_earlier_surplus(lines, to, move.to) }
  }

  is_surplus_spent = @outcomes[to].extra == 0 and every move in @downgrades {
    if move.to == to { not is_earlier_shortage(lines, from, move.from) }
  }

  is_shortage_spent or is_surplus_spent
}

// The order of two steps only matters if they compete for a shortage or a surplus.
spec fn must_precede(lines: [Line], a: (Size, Size), b: (Size, Size)) -> Bool {
  (a.0 == b.0 and is_earlier_surplus(lines, a.1, b.1))
    or (a.1 == b.1 and is_earlier_shortage(lines, a.0, b.0))
}

spec fn Comparison.is_priced_step_down(self, move: Downgrade) -> Bool {
  if move.from >= @outcomes.size or move.to >= @outcomes.size { return false }
  (from, to) = (@outcomes[move.from].line, @outcomes[move.to].line)
  move.grams > 0
    and from.family_id == to.family_id
    and is_better(from, to)
    and move.cost == move.grams * (from.price - to.price)
}

spec fn Comparison.lists_moves_of(self, i: Int) -> Bool {
  @outcomes[i].downgraded == @downgrades.sum(move => if move.from == i { move.grams } else { 0 })
    and @outcomes[i].arrived == @downgrades.sum(move => if move.to == i { move.grams } else { 0 })
}

spec fn Comparison.money_adds_up(self) -> Bool {
  @outcomes.sum(it => it.line.weighed_in * it.line.price)
      - @downgrades.sum(it => it.cost)
      - @outcomes.sum(it => it.lost * it.line.price)
      + @outcomes.sum(it => it.extra * it.line.price)
    == @outcomes.sum(it => it.line.weighed_out * it.line.price)
}

// Until it's explained, all of a shortage is lost, and all of a surplus is extra.
fn all_unexplained(lines: [Line]) -> Comparison {
  claim result.outcomes.size == lines.size and result.downgrades.is_empty()
  claim every i in 0..lines.size {
    accounts_for(result.outcomes[i], lines[i]) and result.lists_moves_of(i)
  }

  claim result.money_adds_up()

  var comparison = Comparison { outcomes: [], downgrades: [] }
  for line in lines {
    invariant comparison.money_adds_up()

    in_grade = min(line.weighed_in, line.weighed_out)
    (lost, extra) = (line.weighed_in - in_grade, line.weighed_out - in_grade)
    prove lost * line.price - extra * line.price
      == line.weighed_in * line.price - line.weighed_out * line.price
    comparison.outcomes.push(Outcome { line, in_grade, downgraded: 0, lost, arrived: 0, extra })
  }

  comparison
}

// The pairs of lines that material could be downgraded between, in the order that they're tried.
// The best surplus comes first, and looks first at the grade just above it, since that's the
// likeliest mix-up.
fn steps_down(lines: [Line]) -> List<(Size, Size)> {
  claim every step in result { is_step_down(lines, step.0, step.1) }
  claim every i in 0..lines.size {
    every j in 0..lines.size {
      if is_step_down(lines, i, j) { result.has((i, j)) }
    }
  }

  claim every later in 0..result.size {
    every earlier in 0..later { not must_precede(lines, result[later], result[earlier]) }
  }

  var steps = List<(Size, Size)>()
  for from, better in lines {
    for to, worse in lines {
      if better.family_id == worse.family_id and better.rank() < worse.rank() {
        steps.push((from, to))
      }
    }
  }

  steps.sorted_by(
    ((from, to)) => (lines[to].rank(), lines[from].price, lines[from].usual_price, from, to)
  )
}

// Treats as much as it can of one line's shortage and another's surplus as downgrading.
fn Comparison.explain(edit self, from: Size, to: Size) {
  proved require from < @outcomes.size and to < @outcomes.size
  proved require @outcomes[from].line.family_id == @outcomes[to].line.family_id
  proved require is_better(@outcomes[from].line, @outcomes[to].line)
  claim if (old self).money_adds_up() { @money_adds_up() }

  grams = min(@outcomes[from].lost, @outcomes[to].extra)
  if grams == 0 { return }
  @outcomes[from].lost -= grams
  @outcomes[from].downgraded += grams
  @outcomes[to].extra -= grams
  @outcomes[to].arrived += grams
  cost = grams * (@outcomes[from].line.price - @outcomes[to].line.price)
  @downgrades.push(Downgrade { from, to, grams, cost })
}
