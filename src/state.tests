// These tests break each rule in `State.rules` on purpose. The mutations never do, so nothing else
// would notice if a rule were weakened or removed.

const clear_bottles = Grade { family_id: 1, name: "Clear bottles", price: 4_000 }

// The ids of Ani's sheets in the sample, and of one that isn't there.
const unchecked = 1
const accepted = 2
const bundled = 3
const sold = 4
const unused = 9

const open_load = 1
const empty_load = 2
const weighed_load = 3

const true_line = Line {
  grade_id: 1,
  family_id: 1,
  price: 4_000,
  usual_price: 4_000,
  weighed_in: 500,
  weighed_out: 450,
}

fn day() -> time.Date { time.date(Moment.epoch()) }

fn sheet(owner: Str, status: Status, grams: Size = 500) -> Private<Sheet> {
  weights: List<Weight> = [Weight { grade_id: 1, grams }]
  Private(owner, Sheet {
    collection: Collection { collected_on: day(), place: "", weights, note: "" },
    status,
  })
}

fn load() -> Load { Load { buyer: "Pak Joko", sent_on: day(), note: "" } }

fn weighed(versions: [List<Line>]) -> Load {
  receipts = versions.map(lines => Receipt { lines, entered_by: "sri", entered_at: Moment.epoch() })
  Load { ..load(), is_open: false, receipts }
}

fn sample_state() -> State {
  var sample = State {}
  sample.families.insert(1, Family { name: "Plastic" })
  sample.grades.insert(1, clear_bottles)
  sample.sheets.insert(unchecked, sheet("ani", :handed_in))
  sample.sheets.insert(accepted, sheet("ani", :accepted))
  sample.sheets.insert(bundled, sheet("ani", :bundled(open_load)))
  for id in [open_load, empty_load] { sample.loads.insert(id, load()) }
  sample.sheets.insert(sold, sheet("ani", :bundled(weighed_load)))
  sample.loads.insert(weighed_load, weighed([[true_line]]))
  sample
}

// Whether the rules let someone make this edit. Sri coordinates, Wawan is waiting to be let in, and
// anyone else is a volunteer.
fn is_allowed(user_id: Str, make_edit: fn(edit State)) -> Bool {
  is_allowed_in(sample_state(), user_id, make_edit)
}

fn is_allowed_in(before: State, user_id: Str, make_edit: fn(edit State)) -> Bool {
  role: Role = match user_id {
    "sri" => :coordinator
    "wawan" => :waiting
    else => :volunteer
  }

  var after = copy before, tx = saved_state.fake_tx(user_id, Moment.epoch(), role.rank())
  make_edit(edit after)
  saved_state.run_rules(before, after, edit tx)
  tx.broken_rule is none
}

test "only a coordinator sets someone else's name" {
  expect is_allowed(each("ani", "sri"), db => db.names.put("ani", "Ani"))
  expect not is_allowed("budi", db => db.names.put("ani", "Ani"))
}

test "only a coordinator changes the price list" {
  expect is_allowed("sri", db => db.families.put(each(1, 9), Family { name: "Glass" }))
  expect is_allowed("sri", db => db.grades.put(each(1, 9), Grade { ..clear_bottles, price: 1 }))
  expect not is_allowed("ani", db => db.grades.put(each(1, 9), Grade { ..clear_bottles, price: 1 }))
  expect not is_allowed("ani", db => db.families.put(each(1, 9), Family { name: "Glass" }))
}

test "a grade stays in its family for good" {
  expect not is_allowed("sri", db => db.grades.put(1, Grade { ..clear_bottles, family_id: 2 }))
  expect not is_allowed("sri", db => db.grades.remove(1))
}

test "changing the price list changes no load's figures" {
  repriced = Line { ..true_line, usual_price: 1 }
  expect not is_allowed("sri", db => {
    db.grades.put(1, Grade { ..clear_bottles, price: 1 })
    db.loads.put(weighed_load, weighed([[true_line], [repriced]]))
  })
}

test "only its volunteer writes a sheet" {
  (id, other) = (each(unchecked, unused), each("budi", "sri"))
  expect is_allowed("ani", db => db.sheets.put(id, sheet("ani", :handed_in, grams: 9)))
  expect is_allowed("ani", db => db.sheets.remove(accepted))
  expect not is_allowed(other, db => db.sheets.put(id, sheet("ani", :handed_in, grams: 9)))
  expect not is_allowed(other, db => db.sheets.put(unchecked, sheet(other, :handed_in)))
  expect not is_allowed(other, db => db.sheets.remove(unchecked))
  expect not is_allowed("ani", db => db.sheets.put(unchecked, sheet(other, :handed_in)))
  expect not is_allowed("wawan", db => db.sheets.put(unused, sheet("wawan", :handed_in)))
}

test "a changed sheet has to be accepted again" {
  expect is_allowed("ani", db => db.sheets.put(accepted, sheet("ani", :handed_in, grams: 9)))
  expect not is_allowed("ani", db => db.sheets.put(accepted, sheet("ani", :accepted, grams: 9)))
  expect not is_allowed("sri", db => db.sheets.put(unused, sheet("sri", :accepted)))
}

test "only a coordinator decides on a sheet" {
  decided = sheet("ani", each(Status.accepted, Status.sent_back("It's too heavy.")))
  expect is_allowed("sri", db => db.sheets.put(unchecked, decided))
  expect not is_allowed(each("ani", "budi"), db => db.sheets.put(unchecked, decided))
  expect not is_allowed("budi", db => db.sheets.put(accepted, sheet("ani", :handed_in)))
}

test "only an accepted sheet is bundled" {
  in_load = sheet("ani", :bundled(empty_load))
  expect is_allowed("sri", db => db.sheets.put(accepted, in_load))
  expect not is_allowed("sri", db => db.sheets.put(each(unchecked, bundled), in_load))
}

test "a bundled sheet can't be changed or withdrawn" {
  expect is_allowed("sri", db => db.sheets.put(bundled, sheet("ani", :accepted)))
  expect not is_allowed(
    "ani",
    db => db.sheets.put(bundled, sheet("ani", :handed_in, grams: each(9, 500))),
  )
  expect not is_allowed("ani", db => db.sheets.remove(bundled))
}

test "only a coordinator changes a load" {
  expect is_allowed("sri", db => db.loads.put(unused, load()))
  expect not is_allowed("ani", db => db.loads.put(unused, load()))
  expect not is_allowed("ani", db => db.loads.remove(empty_load))
}

test "a bundled sheet's load exists" {
  expect is_allowed("sri", db => db.loads.remove(empty_load))
  expect not is_allowed("sri", db => db.loads.remove(open_load))
  expect not is_allowed("sri", db => db.sheets.put(accepted, sheet("ani", :bundled(unused))))
}

test "no sheet joins or leaves a weighed load" {
  expect not is_allowed("sri", db => db.sheets.put(accepted, sheet("ani", :bundled(weighed_load))))
  expect not is_allowed("sri", db => db.sheets.put(sold, sheet("ani", :accepted)))
}

test "the buyer's weights are never erased" {
  corrected = Line { ..true_line, weighed_out: 500 }
  expect is_allowed("sri", db => db.loads.put(weighed_load, weighed([[true_line], [corrected]])))
  expect not is_allowed(
    "sri",
    db => db.loads.put(weighed_load, each(weighed([[corrected]]), load())),
  )
}

test "a load is compared with just what's on its sheets" {
  expect is_allowed("sri", db => db.loads.put(open_load, weighed([[true_line]])))
  wrong: List<List<Line>> = [
    [],
    [true_line, true_line],
    [Line { ..true_line, weighed_in: 450 }],
    [Line { ..true_line, family_id: 2 }],
    [true_line, Line { ..true_line, grade_id: unused, weighed_in: 0 }],
  ]
  for lines in wrong {
    expect not is_allowed("sri", db => db.loads.put(open_load, weighed([lines])))
    expect not is_allowed("sri", db => db.loads.put(weighed_load, weighed([[true_line], lines])))
  }
}

test "what the buyer paid for isn't called lost" {
  // The bottles' line has these, and the rules should allow it just if it's fair.
  (weighed_out, price, usual_price, is_fair) = each(
    (0, 1_500, 4_000, true),
    (0, 1_499, 4_000, false),
    (1, 1_499, 4_000, true),
    (1, 1_500, 1_500, false),
  )
  bottles = Line { ..true_line, weighed_out, price, usual_price }
  mixed = Line {
    grade_id: 2,
    family_id: 1,
    price: 1_500,
    usual_price: 1_500,
    weighed_in: 0,
    weighed_out: 500,
  }

  var before = sample_state()
  before.grades.insert(2, Grade { family_id: 1, name: "Mixed plastic", price: 1_500 })
  saved = weighed([[bottles, mixed]])
  expect is_fair == is_allowed_in(before, "sri", db => db.loads.put(open_load, saved))
}

fn recorded(change: Change) -> RecordedChange {
  RecordedChange { change, made_by: "sri", made_at: Moment.epoch(), after_receipt: 0 }
}

test "a change to a weighed load's buyer or date, or its reopening, is recorded truly" {
  (was, earlier) = (weighed([[true_line]]), time.date(Moment.epoch() - 24h))
  (changed, change) = each(
    (Load { ..was, buyer: "Budi" }, Change.buyer("Pak Joko", "Budi")),
    (Load { ..was, sent_on: earlier }, Change.date(day(), earlier)),
    (Load { ..was, is_open: true }, Change.reopened),
  )
  entry = recorded(change)
  expect is_allowed("sri", db => db.loads.put(weighed_load, Load { ..changed, changes: [entry] }))
  expect not is_allowed("sri", db => db.loads.put(weighed_load, Load { ..was, changes: [entry] }))
  wrong: List<List<RecordedChange>> = [
    [],
    [entry, entry],
    [recorded(:buyer("Tini", "Budi"))],
    [RecordedChange { ..entry, made_by: "dewi" }],
    [RecordedChange { ..entry, made_at: Moment.epoch() + 1s }],
    [RecordedChange { ..entry, after_receipt: 1 }],
  ]
  for changes in wrong {
    expect not is_allowed("sri", db => db.loads.put(weighed_load, Load { ..changed, changes }))
  }
}

test "a reopened load keeps its changes, and has a receipt that says who closed it again" {
  reopened = Load { ..weighed([[true_line]]), is_open: true, changes: [recorded(:reopened)] }
  first = copy reopened.receipts[0]
  closing = Receipt { ..first, closes_again: true }
  closed = Load { ..reopened, is_open: false, receipts: [first, closing] }
  (saved, is_true) = each(
    (copy closed, true),
    (Load { ..reopened, note: "By truck" }, true),
    (Load { ..reopened, buyer: "Budi" }, false),
    (Load { ..reopened, changes: [] }, false),
    (Load { ..closed, receipts: [first] }, false),
    (Load { ..closed, receipts: [first, first] }, false),
    (Load { ..closed, receipts: [first, Receipt { ..closing, entered_by: "dewi" }] }, false),
  )

  var before = sample_state()
  before.loads.put(weighed_load, reopened)
  expect is_true == is_allowed_in(before, "sri", db => db.loads.put(weighed_load, saved))
}

test "a load isn't weighed before it's sent" {
  tomorrow = time.date(Moment.epoch() + 24h)
  ahead = Load { ..weighed([[true_line]]), sent_on: tomorrow }
  redated = Load { ..ahead, changes: [recorded(:date(day(), tomorrow))] }
  expect is_allowed("sri", db => db.loads.put(open_load, Load { ..load(), sent_on: tomorrow }))
  expect not is_allowed("sri", db => db.loads.put(open_load, ahead))
  expect not is_allowed("sri", db => db.loads.put(weighed_load, redated))

  var before = sample_state()
  before.loads.put(weighed_load, ahead)
  noted = Load { ..ahead, note: "By truck" }
  corrected = Load { ..weighed([[true_line], [Line { ..true_line, price: 1 }]]), sent_on: tomorrow }
  expect is_allowed_in(before, "sri", db => db.loads.put(weighed_load, noted))
  expect not is_allowed_in(before, "sri", db => db.loads.put(weighed_load, corrected))
}
