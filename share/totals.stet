// Adding up the totals of several sales or loads.
import ./comparison { Totals }

pub fn add_up(parts: [Totals]) -> Totals {
  claim every figure: Figure { figure.of(result) == parts.sum(it => figure.of(it)) }

  Totals {
    weighed_in: parts.sum(it => it.weighed_in),
    in_grade: parts.sum(it => it.in_grade),
    downgraded: parts.sum(it => it.downgraded),
    lost: parts.sum(it => it.lost),
    extra: parts.sum(it => it.extra),
    worth: parts.sum(it => it.worth),
    downgrade_cost: parts.sum(it => it.downgrade_cost),
    lost_cost: parts.sum(it => it.lost_cost),
    extra_value: parts.sum(it => it.extra_value),
    paid: parts.sum(it => it.paid),
  }
}

// ## For the claims

pub type Figure =
  | weighed_in
  | in_grade
  | downgraded
  | lost
  | extra
  | worth
  | downgrade_cost
  | lost_cost
  | extra_value
  | paid

pub spec fn Figure.of(self, totals: Totals) -> Int {
  match self {
    :weighed_in => totals.weighed_in
    :in_grade => totals.in_grade
    :downgraded => totals.downgraded
    :lost => totals.lost
    :extra => totals.extra
    :worth => totals.worth
    :downgrade_cost => totals.downgrade_cost
    :lost_cost => totals.lost_cost
    :extra_value => totals.extra_value
    :paid => totals.paid
  }
}
