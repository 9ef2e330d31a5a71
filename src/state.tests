// These tests break each rule in `State.rules` on purpose. The mutations never do, so nothing else
// would notice if a rule were weakened or removed.

const clear_bottles = Grade { family_id: 1, name: "Clear bottles", price: 4_000 }

// The ids of Ani's sheets in the sample, and of one that isn't there.
const unchecked = 1
const accepted = 2
const bundled = 3
const sold = 4
const unused = 9

const open_load = 1
const empty_load = 2
const weighed_load = 3

const true_line = Line {
  grade_id: 1,
  family_id: 1,
  price: 4_000,
  usual_price: 4_000,
  weighed_in: 500,
  weighed_out: 450,
}

fn day() -> time.Date { time.date(Moment.epoch()) }

fn sheet(owner: Str, status: Status, grams: Size = 500) -> Private<Sheet> {
  weights: List<Weight> = [Weight { grade_id: 1, grams }]
  Private(owner, Sheet {
    collection: Collection { collected_on: day(), place: "", weights, note: "" },
    status,
  })
}

fn load() -> Load { Load { buyer: "Pak Joko", sent_on: day(), note: "" } }

fn first_sale(lines: List<Line>) -> Sale {
  Sale { number: 1, buyer: "Pak Joko", sold_on: day(), lines }
}

fn entry(change: Change) -> Entry { Entry { change, made_by: "sri", made_at: Moment.epoch() } }

// A load whose one sale has had each of these in turn.
fn weighed(versions: [List<Line>]) -> Load {
  sales = versions.map(lines => first_sale(lines))
  history = List.filled_by(sales.size, i => {
    entry(if i == 0 { :sold(sales[0]) } else { :corrected(sales[i - 1], sales[i]) })
  })

  Load { ..load(), is_open: false, sales: [sales[sales.size - 1]], history }
}

fn with_details(was: Load, buyer: Name, sent_on: time.Date) -> Load {
  Load { ..was, buyer, sent_on, sales: [Sale { ..was.sales[0], buyer, sold_on: sent_on }] }
}

fn with_entries(was: Load, added: [Entry]) -> Load { Load { ..was, history: was.history + added } }

fn sample_state() -> State {
  var sample = State {}
  sample.families.insert(1, Family { name: "Plastic" })
  sample.grades.insert(1, clear_bottles)
  sample.sheets.insert(unchecked, sheet("ani", :handed_in))
  sample.sheets.insert(accepted, sheet("ani", :accepted))
  sample.sheets.insert(bundled, sheet("ani", :bundled(open_load)))
  for id in [open_load, empty_load] { sample.loads.insert(id, load()) }
  sample.sheets.insert(sold, sheet("ani", :bundled(weighed_load)))
  sample.loads.insert(weighed_load, weighed([[true_line]]))
  sample
}

// Whether the rules let someone make this edit. Sri coordinates, Wawan is waiting to be let in, and
// anyone else is a volunteer.
fn is_allowed(user_id: Str, make_edit: fn(edit State)) -> Bool {
  is_allowed_in(sample_state(), user_id, make_edit)
}

fn is_allowed_in(before: State, user_id: Str, make_edit: fn(edit State)) -> Bool {
  role: Role = match user_id {
    "sri" => :coordinator
    "wawan" => :waiting
    else => :volunteer
  }

  var after = copy before, tx = saved_state.fake_tx(user_id, Moment.epoch(), role.rank())
  make_edit(edit after)
  saved_state.run_rules(before, after, edit tx)
  tx.broken_rule is none
}

test "only a coordinator sets someone else's name" {
  expect is_allowed(each("ani", "sri"), db => db.names.put("ani", "Ani"))
  expect not is_allowed("budi", db => db.names.put("ani", "Ani"))
}

test "only a coordinator changes the price list" {
  expect is_allowed("sri", db => db.families.put(each(1, 9), Family { name: "Glass" }))
  expect is_allowed("sri", db => db.grades.put(each(1, 9), Grade { ..clear_bottles, price: 1 }))
  expect not is_allowed("ani", db => db.grades.put(each(1, 9), Grade { ..clear_bottles, price: 1 }))
  expect not is_allowed("ani", db => db.families.put(each(1, 9), Family { name: "Glass" }))
}

test "a grade stays in its family for good" {
  expect not is_allowed("sri", db => db.grades.put(1, Grade { ..clear_bottles, family_id: 2 }))
  expect not is_allowed("sri", db => db.grades.remove(1))
}

test "changing the price list changes no load's figures" {
  repriced = Line { ..true_line, usual_price: 1 }
  expect not is_allowed("sri", db => {
    db.grades.put(1, Grade { ..clear_bottles, price: 1 })
    db.loads.put(weighed_load, weighed([[true_line], [repriced]]))
  })
}

test "only its volunteer writes a sheet" {
  (id, other) = (each(unchecked, unused), each("budi", "sri"))
  expect is_allowed("ani", db => db.sheets.put(id, sheet("ani", :handed_in, grams: 9)))
  expect is_allowed("ani", db => db.sheets.remove(accepted))
  expect not is_allowed(other, db => db.sheets.put(id, sheet("ani", :handed_in, grams: 9)))
  expect not is_allowed(other, db => db.sheets.put(unchecked, sheet(other, :handed_in)))
  expect not is_allowed(other, db => db.sheets.remove(unchecked))
  expect not is_allowed("ani", db => db.sheets.put(unchecked, sheet(other, :handed_in)))
  expect not is_allowed("wawan", db => db.sheets.put(unused, sheet("wawan", :handed_in)))
}

test "a changed sheet has to be accepted again" {
  expect is_allowed("ani", db => db.sheets.put(accepted, sheet("ani", :handed_in, grams: 9)))
  expect not is_allowed("ani", db => db.sheets.put(accepted, sheet("ani", :accepted, grams: 9)))
  expect not is_allowed("sri", db => db.sheets.put(unused, sheet("sri", :accepted)))
}

test "only a coordinator decides on a sheet" {
  decided = sheet("ani", each(Status.accepted, Status.sent_back("It's too heavy.")))
  expect is_allowed("sri", db => db.sheets.put(unchecked, decided))
  expect not is_allowed(each("ani", "budi"), db => db.sheets.put(unchecked, decided))
  expect not is_allowed("budi", db => db.sheets.put(accepted, sheet("ani", :handed_in)))
}

test "only an accepted sheet is bundled" {
  in_load = sheet("ani", :bundled(empty_load))
  expect is_allowed("sri", db => db.sheets.put(accepted, in_load))
  expect not is_allowed("sri", db => db.sheets.put(each(unchecked, bundled), in_load))
}

test "a bundled sheet can't be changed or withdrawn" {
  expect is_allowed("sri", db => db.sheets.put(bundled, sheet("ani", :accepted)))
  expect not is_allowed(
    "ani",
    db => db.sheets.put(bundled, sheet("ani", :handed_in, grams: each(9, 500))),
  )
  expect not is_allowed("ani", db => db.sheets.remove(bundled))
}

test "only a coordinator changes a load" {
  expect is_allowed("sri", db => db.loads.put(unused, load()))
  expect not is_allowed("ani", db => db.loads.put(unused, load()))
  expect not is_allowed("ani", db => db.loads.remove(empty_load))
}

test "a bundled sheet's load exists" {
  expect is_allowed("sri", db => db.loads.remove(empty_load))
  expect not is_allowed("sri", db => db.loads.remove(open_load))
  expect not is_allowed("sri", db => db.sheets.put(accepted, sheet("ani", :bundled(unused))))
}

test "no sheet joins or leaves a weighed load" {
  expect not is_allowed("sri", db => db.sheets.put(accepted, sheet("ani", :bundled(weighed_load))))
  expect not is_allowed("sri", db => db.sheets.put(sold, sheet("ani", :accepted)))
}

test "nothing ever leaves a history" {
  corrected = Line { ..true_line, weighed_out: 500 }
  expect is_allowed("sri", db => db.loads.put(weighed_load, weighed([[true_line], [corrected]])))
  expect not is_allowed(
    "sri",
    db => db.loads.put(weighed_load, each(weighed([[corrected]]), load())),
  )
}

test "a sale is compared with just what its families have on the sheets" {
  expect is_allowed("sri", db => db.loads.put(open_load, weighed([[true_line]])))
  wrong: List<List<Line>> = [
    [],
    [true_line, true_line],
    [Line { ..true_line, weighed_in: 450 }],
    [Line { ..true_line, family_id: 2 }],
    [true_line, Line { ..true_line, grade_id: unused, weighed_in: 0 }],
  ]
  for lines in wrong {
    expect not is_allowed("sri", db => db.loads.put(open_load, weighed([lines])))
    expect not is_allowed("sri", db => db.loads.put(weighed_load, weighed([[true_line], lines])))
  }
}

test "a sale covers whole families" {
  (family_id, is_whole) = each((1, false), (2, true))
  var before = sample_state()
  before.grades.insert(2, Grade { family_id, name: "Other", price: 4_000 })
  other = Line { ..true_line, grade_id: 2, family_id, weighed_in: 0 }
  expect is_whole == is_allowed_in(before, "sri", db => db.loads.put(open_load, weighed([[other]])))
}

test "what the buyer paid for isn't called lost" {
  // The bottles' line has these, and the rules should allow it just if its loss is real.
  (weighed_out, price, usual_price, is_real) = each(
    (0, 1_500, 4_000, true),
    (0, 1_499, 4_000, false),
    (1, 1_499, 4_000, true),
    (1, 1_500, 1_500, false),
  )
  bottles = Line { ..true_line, weighed_out, price, usual_price }
  mixed = Line {
    grade_id: 2,
    family_id: 1,
    price: 1_500,
    usual_price: 1_500,
    weighed_in: 0,
    weighed_out: 500,
  }

  var before = sample_state()
  before.grades.insert(2, Grade { family_id: 1, name: "Mixed plastic", price: 1_500 })
  saved = weighed([[bottles, mixed]])
  expect is_real == is_allowed_in(before, "sri", db => db.loads.put(open_load, saved))
}

test "a weighed load's changes are on record for good" {
  (was, earlier) = (weighed([[true_line]]), time.date(Moment.epoch() - 24h))
  corrected = first_sale([Line { ..true_line, weighed_out: 500 }])
  (changed, change) = each(
    (Load { ..was, sales: [corrected] }, Change.corrected(was.sales[0], corrected)),
    (with_details(was, "Budi", day()), Change.buyer("Pak Joko", "Budi")),
    (with_details(was, "Pak Joko", earlier), Change.date(day(), earlier)),
    (Load { ..was, is_open: true }, Change.reopened),
  )
  truth = entry(change)
  expect is_allowed("sri", db => db.loads.put(weighed_load, with_entries(changed, [truth])))
  expect not is_allowed("sri", db => db.loads.put(weighed_load, with_entries(was, [truth])))
  wrong: List<List<Entry>> = [
    [],
    [truth, truth],
    [entry(:buyer("Tini", "Budi"))],
    [entry(:sold(corrected))],
    [entry(:corrected(first_sale([]), corrected))],
    [entry(:closed_again(was.sales, changed.sales))],
    [Entry { ..truth, made_by: "dewi" }],
    [Entry { ..truth, made_at: Moment.epoch() + 1s }],
  ]
  for added in wrong {
    expect not is_allowed("sri", db => db.loads.put(weighed_load, with_entries(changed, added)))
  }
}

test "a load's history begins with its first sale" {
  first = weighed([[true_line]])
  expect not is_allowed("sri", db => db.loads.put(open_load, Load { ..first, history: [] }))
  expect not is_allowed("sri", db => db.loads.put(open_load, Load { ..first, is_open: true }))
  expect not is_allowed("sri", db => db.loads.put(each(open_load, unused), Load {
    ..load(),
    history: first.history,
  }))
}

test "a reopened load keeps its history, which says who closed it again" {
  was = weighed([[true_line]])
  reopened = with_entries(Load { ..was, is_open: true }, [entry(:reopened)])
  (closed, closing) =
    (Load { ..reopened, is_open: false }, entry(:closed_again(was.sales, was.sales)))
  (saved, is_true) = each(
    (with_entries(closed, [closing]), true),
    (Load { ..reopened, note: "By truck" }, true),
    (with_details(reopened, "Budi", day()), false),
    (Load { ..reopened, history: was.history }, false),
    (copy closed, false),
    (with_entries(closed, was.history), false),
    (with_entries(closed, [Entry { ..closing, made_by: "dewi" }]), false),
  )

  var before = sample_state()
  before.loads.put(weighed_load, reopened)
  expect is_true == is_allowed_in(before, "sri", db => db.loads.put(weighed_load, saved))
}

test "a load isn't weighed before it's sent" {
  tomorrow = time.date(Moment.epoch() + 24h)
  moved = with_details(weighed([[true_line]]), "Pak Joko", tomorrow)
  ahead = Load { ..moved, history: [entry(:sold(moved.sales[0]))] }
  redated = with_entries(moved, [entry(:date(day(), tomorrow))])
  expect is_allowed("sri", db => db.loads.put(open_load, Load { ..load(), sent_on: tomorrow }))
  expect not is_allowed("sri", db => db.loads.put(open_load, ahead))
  expect not is_allowed("sri", db => db.loads.put(weighed_load, redated))

  var before = sample_state()
  before.loads.put(weighed_load, ahead)
  noted = Load { ..ahead, note: "By truck" }
  sale = Sale { ..ahead.sales[0], lines: [Line { ..true_line, price: 1 }] }
  corrected =
    with_entries(Load { ..ahead, sales: [sale] }, [entry(:corrected(ahead.sales[0], sale))])
  expect is_allowed_in(before, "sri", db => db.loads.put(weighed_load, noted))
  expect not is_allowed_in(before, "sri", db => db.loads.put(weighed_load, corrected))
}

// ## Several sales

// A second sale, of paper that nobody collected.
fn paper_sale() -> Sale {
  line = Line { ..true_line, grade_id: 2, family_id: 2, weighed_in: 0 }
  Sale { number: 2, buyer: "Budi", sold_on: day(), lines: [line] }
}

// Whether the rules let Sri take the weighed load from one list of sales to another.
fn may_save(was: List<Sale>, now: List<Sale>, changes: [Change]) -> Bool {
  var before = sample_state()
  before.grades.insert(2, Grade { ..clear_bottles, family_id: 2 })
  before.loads.put(weighed_load, Load { ..weighed([[true_line]]), sales: was })
  saved = with_entries(Load { ..weighed([[true_line]]), sales: now }, changes.map(it => entry(it)))
  is_allowed_in(before, "sri", db => db.loads.put(weighed_load, saved))
}

test "a later sale is recorded and isn't dated ahead, and no family of a load is in two sales" {
  (first, second) = (first_sale([true_line]), paper_sale())
  expect may_save([first], [first, second], [:sold(second)])
  expect not may_save([first], [first, second], [])
  for wrong in [
    Sale { ..first, number: 2 },
    Sale { ..second, sold_on: time.date(Moment.epoch() + 24h) },
  ] {
    expect not may_save([first], [first, wrong], [:sold(wrong)])
  }
}

test "a sale only goes by a cancellation that has its figures, and the first never does" {
  (first, second) = (first_sale([true_line]), paper_sale())
  expect may_save([first, second], [first], [:cancelled(second)])
  expect not may_save([first, second], [first], [])
  expect not may_save([first, second], [first], [:cancelled(Sale { ..second, lines: [] })])
  expect not may_save([first, second], [first, second], [:cancelled(second)])
  unsold = with_entries(Load { ..weighed([[true_line]]), is_open: true, sales: [] }, [
    entry(:cancelled(first)),
  ])
  expect not is_allowed("sri", db => db.loads.put(weighed_load, unsold))
}

test "a change to one sale leaves the others alone" {
  (first, second) = (first_sale([true_line]), paper_sale())
  (new_first, new_second) =
    (first_sale([Line { ..true_line, price: 1 }]), Sale { ..second, buyer: "Tini" })
  expect may_save([first, second], [first, new_second], [:corrected(second, new_second)])
  expect not may_save([first], [new_first, second], [:sold(second)])

  // The rule about the history refuses this too, so this one is asked by itself.
  var before = sample_state(), after = sample_state()
  before.loads.put(weighed_load, Load { ..weighed([[true_line]]), sales: [first, second] })
  after.loads.put(weighed_load, Load { ..weighed([[true_line]]), sales: [new_first, new_second] })
  expect not sales_change_singly(before, after)
}

test "a sale's figures only change with its grades, weights or prices, or when its load is closed" {
  reranked = Line { ..true_line, usual_price: 1 }
  corrected = each(Line { ..reranked, price: 1 }, Line { ..reranked, weighed_out: 1 })
  expect is_allowed("sri", db => db.loads.put(weighed_load, weighed([[true_line], [corrected]])))
  expect not is_allowed("sri", db => db.loads.put(weighed_load, weighed([[true_line], [reranked]])))

  (was, sales) = (weighed([[true_line]]), [first_sale([reranked])])
  var reopened = sample_state()
  reopened.loads.put(weighed_load, Load { ..was, is_open: true })
  closed = with_entries(Load { ..was, sales }, [entry(:closed_again(was.sales, sales))])
  expect is_allowed_in(reopened, "sri", db => db.loads.put(weighed_load, closed))
}

// ## Loads from before there were sales

test "an old load becomes one sale, with the same history, and the buyer and date of each day" {
  (epoch, later) = (Moment.epoch(), time.date(Moment.epoch() + 24h))
  lines = [400, 450, 500].map(weighed_out => [Line { ..true_line, weighed_out }].list())
  is_open = each(false, true)
  old_load = LoadV1 {
    buyer: "Budi",
    sent_on: later,
    note: "By truck",
    is_open,
    receipts: [
      ReceiptV1 { lines: lines[0], entered_by: "sri", entered_at: epoch },
      ReceiptV1 { lines: lines[1], entered_by: "dewi", entered_at: epoch + 2s },
      ReceiptV1 { lines: lines[2], entered_by: "sri", entered_at: epoch + 5s, closes_again: true },
    ],
    changes: [
      RecordedChangeV1 {
        change: :buyer("Pak Joko", "Budi"),
        made_by: "dewi",
        made_at: epoch + 1s,
        after_receipt: 0,
      },
      RecordedChangeV1 { change: :reopened, made_by: "sri", made_at: epoch + 3s, after_receipt: 1 },
      RecordedChangeV1 {
        change: :date(day(), later),
        made_by: "dewi",
        made_at: epoch + 4s,
        after_receipt: 1,
      },
    ],
  }

  found = old_load.upgraded()
  corrected = Sale { number: 1, buyer: "Budi", sold_on: day(), lines: lines[1] }
  last = Sale { ..corrected, sold_on: later, lines: lines[2] }
  expect found == Load {
    buyer: "Budi",
    sent_on: later,
    note: "By truck",
    is_open,
    sales: [last],
    history: found.history,
  }

  expect found.history.map(it => it.change) == [
    Change.sold(first_sale(lines[0])),
    Change.buyer("Pak Joko", "Budi"),
    Change.corrected(Sale { ..corrected, lines: lines[0] }, corrected),
    Change.reopened,
    Change.date(day(), later),
    Change.closed_again([Sale { ..corrected, sold_on: later }], [last]),
  ]
  expect found.history.map(it => it.made_by) == ["sri", "dewi", "dewi", "sri", "dewi", "sri"]
  expect found.history.map(it => it.made_at) == List.filled_by(6, i => epoch + 1s * i)
}

test "an old load that was never weighed has no sale" {
  expect LoadV1 { buyer: "Pak Joko", sent_on: day(), note: "" }.upgraded() == load()
}
