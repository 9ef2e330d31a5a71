// These tests break each rule in `State.rules` on purpose. The mutations never do, so nothing else
// would notice if a rule were weakened or removed.

const clear_bottles = Grade { family_id: 1, name: "Clear bottles", price: 4_000 }

fn sample_state() -> State {
  var sample = State {}
  sample.families.insert(1, Family { name: "Plastic" })
  sample.grades.insert(1, clear_bottles)
  sample
}

// Whether the rules let someone make this edit. Sri coordinates, Wawan is waiting to be let in, and
// anyone else is a volunteer.
fn is_allowed(user_id: Str, make_edit: fn(edit State)) -> Bool {
  role: Role = match user_id {
    "sri" => :coordinator
    "wawan" => :waiting
    else => :volunteer
  }

  before = sample_state()
  var after = copy before, tx = saved_state.fake_tx(user_id, Moment.epoch(), role.rank())
  make_edit(edit after)
  saved_state.run_rules(before, after, edit tx)
  tx.broken_rule is none
}

test "only a coordinator sets someone else's name" {
  expect is_allowed(each("ani", "sri"), db => db.names.put("ani", "Ani"))
  expect not is_allowed("budi", db => db.names.put("ani", "Ani"))
}

test "only a coordinator changes the price list" {
  expect is_allowed("sri", db => db.families.put(each(1, 9), Family { name: "Glass" }))
  expect is_allowed("sri", db => db.grades.put(each(1, 9), Grade { ..clear_bottles, price: 1 }))
  expect not is_allowed("ani", db => db.grades.put(each(1, 9), Grade { ..clear_bottles, price: 1 }))
  expect not is_allowed("ani", db => db.families.put(each(1, 9), Family { name: "Glass" }))
}

test "a grade stays in its family for good" {
  expect not is_allowed("sri", db => db.grades.put(1, Grade { ..clear_bottles, family_id: 2 }))
  expect not is_allowed("sri", db => db.grades.remove(1))
}
