import test_tabs { BrowserTab, css }
import server/scenarios { TestClient }
import ../share/comparison { Line }
import ../share/moves { Fate }
import ../share/sales { Sale }
import ../share/values { Name, Price, Thousandths }
import ./helpers {
  add_sale, bundle, cardboard, clear_bottles, day, glass, glass_bottles, hand_in, iron,
  mixed_plastic, new_group, plastic, rows, sell, tally,
}
import ./main { play }
import ./sample_loads { with_one_sale, with_three_sales, with_two_sales }

test "the last 90 days end today" {
  expect Period.last_90_days.has(day("2026-12-02"), today: day("2027-03-01"))
  expect not Period.last_90_days.has(day("2026-12-01"), today: day("2027-03-01"))
}

test "a year runs from January 1 to December 31" {
  days = ["2025-12-31", "2026-01-01", "2026-12-31", "2027-01-01", "2027-12-31", "2028-01-01"].map(
    it => day(it)
  )
  today = day(each("2027-01-01", "2027-12-31"))
  expect days.filter(it => Period.last_year.has(it, today)) == days[1..3]
  expect days.filter(it => Period.this_year.has(it, today)) == days[3..5]
}

test "a load that's weighed before its date is among the recent ones" {
  expect Period.last_90_days.has(day("2027-03-31"), today: day("2027-03-01"))
}

test "buyers whose names differ only in case or spacing count as one" {
  spellings: List<Name> = [
    "Pak Joko",
    " pak JOKO ",
    "Pak  Joko",
    "Pak\u{a0}Joko",
    "PakJoko",
    "Pak Jono",
  ]
  loads = List.filled_by(spellings.size, load_id => CountedSale {
    load_id,
    sale: Sale { number: 1, buyer: spellings[load_id], sold_on: day("2027-01-10"), lines: [] },
    totals: compare([]).totals(),
  })

  expect by_buyer(loads).map(it => "{it.buyer}: {it.load_count}") == ["Pak Joko: 5", "Pak Jono: 1"]
}

test "a grade's lost weight includes what a load priced at 0, but that alone isn't a cost" {
  free = Move { fate: :lost, from: cardboard, to: none, grams: 2_000, amount: 0 }
  paid_for = Move { ..free, grams: 1_000, amount: -1_600_000 }
  expect costliest([free, paid_for]) == [Move { ..paid_for, grams: 3_000 }]
  expect costliest([free]).is_empty()
}

test "the overview adds up the weighed loads of the period that's chosen"
    with scenarios, test_tabs {
  play(() => {
    (sri, ani, _) = new_group()
    expect ani.open_tab("/").is_visible("No sale is dated in this period.")
    for (buyer, on) in [
      ("pak joko ", "2027-02-20"), ("Pak Joko", "2027-01-10"), ("UD Maju", "2026-12-20"),
      ("UD Maju", "2025-06-01"),
    ] {
      _ = bundle(sri, [hand_in(ani, [(clear_bottles, 60), (cardboard, 40)], on: on)], buyer, on)
    }

    sell(sri, 1, [(clear_bottles, 50), (mixed_plastic, 10), (cardboard, 35)])
    sell(sri, 2, [(clear_bottles, 40), (mixed_plastic, 18), (cardboard, 40)])
    sell(sri, 3, [(clear_bottles, 60), (mixed_plastic, 2), (cardboard, 39)])
    sell(sri, 4, [(clear_bottles, 0), (cardboard, 0)])
    _ = bundle(sri, [hand_in(ani, [(cardboard, 500)])])

    tab = ani.open_tab("/")
    expect rows(tab, ".ends > div > *", 3) == [
      "Sold in grade | 264 kg | 88% of 300 kg",
      "Downgraded | 28 kg | 9.3% (−Rp70,000)",
      "Lost | 8 kg | 2.7% (−Rp17,600)",
    ]
    expect tally(tab) == [
      "Worth by our weights | Rp912,000",
      "Downgrading | −Rp70,000",
      "Lost weight | −Rp17,600",
      "Extra weight | +Rp3,000",
      "Sold for | Rp827,400",
    ]
    expect rows(tab, ".trend b, .trend small", 2) == ["1% | Dec 20", "20% | Jan 10", "15% | Feb 20"]
    expect tab.bounding_box(css(".trend a:last-child .downgraded")).height == 70.0
    expect tab.bounding_box(css(".trend a:last-child .lost")).height == 35.0
    expect rows(tab, ".differences li > *", 3) == [
      "Clear bottles bought as Mixed plastic | 28 kg | −Rp70,000",
      "Cardboard lost | 6 kg | −Rp9,600",
      "Clear bottles lost | 2 kg | −Rp8,000",
    ]
    expect rows(tab, "tbody tr > *", 7) == [
      "Pak Joko | 2 | 200 kg | 14% | 3.5% | Rp522,000 | 85.9%",
      "UD Maju | 1 | 100 kg | 0% | 1% | Rp305,400 | 100.5%",
    ]
    for (period, dates) in [
      ("This year", "Jan 10, Feb 20"),
      ("Last year", "Dec 20"),
      ("All time", "Jun 1, Dec 20, Jan 10, Feb 20"),
    ] {
      tab.click(period)
      expect tab.texts(css(".trend small")).join(", ") == dates
    }
  })
}

fn buyers(tab: BrowserTab) -> List<Text> { rows(tab, "tbody tr > *", 7) }
fn bars(tab: BrowserTab) -> List<Text> { rows(tab, ".trend b, .trend small", 2) }
fn unsold_now(tab: BrowserTab) -> List<Text> { tab.texts(css("#unsold :is(dt, .number, a)")) }

test "the overview shows what's unsold now, whatever the period" with scenarios, test_tabs {
  play(() => {
    (sri, ani) = with_one_sale()
    tab = ani.open_tab("/?period=this_year")
    expect tab.is_visible("No sale is dated in this period.")
    expect unsold_now(tab).join(", ")
      == "Paper, 104 kg, Load 1 (104 kg), Metal, 14 kg, Load 1 (14 kg), Glass, 22 kg, Load 1 (22 kg)"

    _ = bundle(sri, [hand_in(ani, [(iron, 500)])])
    second =
      bundle(sri, [hand_in(ani, [(clear_bottles, 1), (cardboard, 2), (helpers.mixed_paper, 4)])])
    sell(sri, second, [(clear_bottles, 1)], families: [plastic])
    tab.visit("/?period=last_year")
    expect unsold_now(tab)[..6]
      == ["Paper", "110 kg", "Load 1 (104 kg)", "Load 3 (6 kg)", "Metal", "14 kg"]
    tab.click("Load 3 (6 kg)")
    expect tab.address() == "/loads/3"
  })
}

test "the overview counts each sale under its own buyer and date" with scenarios, test_tabs {
  play(() => {
    tab = with_two_sales().1.open_tab("/?period=last_year")
    expect buyers(tab) == ["Joko | 1 | 70 kg | 8.6% | 2.9% | Rp207,000 | 90%"]
    expect bars(tab) == ["11.4% | Dec 28"]
    tab.click("This year")
    expect buyers(tab) == ["Budi | 1 | 118 kg | 8.5% | 3.4% | Rp225,000 | 92.5%"]
    expect bars(tab) == ["11.9% | Jan 5"]
    expect tab.texts(css(".differences .dot"))
      == ["Cardboard bought as Mixed paper", "Cardboard lost"]
  })
}

test "a load with several sales has one bar, and counts once for each buyer"
    with scenarios, test_tabs {
  play(() => {
    tab = with_three_sales().1.open_tab("/?period=all_time")
    expect buyers(tab) == [
      "Budi | 1 | 118 kg | 8.5% | 3.4% | Rp225,000 | 92.5%",
      "Joko | 1 | 92 kg | 6.5% | 3.3% | Rp217,500 | 90.2%",
    ]
    expect tally(tab).last() == "Sold for | Rp442,500" and unsold_now(tab).is_empty()
    expect bars(tab) == ["11% | Dec 28"]
    expect tab.is_visible("Load 1, Joko, Budi: 7.6% downgraded, 3.3% lost")
  })
}

test "a period whose only sale had nothing weighed in still has its chart"
    with scenarios, test_tabs {
  play(() => {
    (sri, ani, _) = new_group()
    sell(sri, bundle(sri, [hand_in(ani, [(cardboard, 1)], on: "2026-12-20")], on: "2026-12-28"), [
      (cardboard, 1),
    ])
    add_sale(sri, 1, "Budi", "2027-01-05", [glass], [(glass_bottles, 3)])
    tab = ani.open_tab("/?period=this_year")
    expect bars(tab) == ["0% | Jan 5"] and tally(tab).last() == "Sold for | Rp1,500"
  })
}

// Sells 10 kg of clear bottles in a load of their own.
fn sell_bottles(sri: TestClient, price: Price, grams_out: Size) {
  id = bundle(sri, [hand_in(sri, [(clear_bottles, 10)])])
  sell(sri, id, [(clear_bottles, Thousandths.units(grams_out))], prices: [price])
}

test "the overview doesn't deny a loss that was priced at 0" with scenarios, test_tabs {
  play(() => {
    (sri, ani, _) = new_group()
    sell_bottles(sri, price: 0, grams_out: 0)
    tab = ani.open_tab("/")
    expect not tab.is_visible("Nothing was downgraded or lost.")
    expect tab.is_visible("All that was lost was priced at Rp0.")
  })
}

test "a page gives the all-clear by the weights alone, whatever the price"
    with scenarios, test_tabs {
  set_time_limit(3m)
  play(() => {
    (sri, grams_out) = (new_group().0, each(0, 9_999, 10_000, 10_001))
    sell_bottles(sri, each(0, 1), grams_out)
    tab = sri.open_tab("/")
    expect tab.is_visible("Nothing was downgraded or lost.") == (grams_out >= 10_000)
    tab.visit("/loads/1")
    expect tab.is_visible("The buyer agreed with every weight.") == (grams_out == 10_000)
  })
}

// ## Generated loads

table Spelling | typed: Name  | who: Int {
  joko         | "Pak Joko"   | 0
  sloppy_joko  | " pak  joko" | 0
  maju         | "UD Maju"    | 1
  tini         | "Bu Tini"    | 2
}

type Small = Int where 0 <= it <= 9
data SampleLine { price: Small, usual_price: Small, weighed_in: Small, weighed_out: Small }

data SampleSale { buyer: Spelling, days_later: Small, is_last_year: Bool }

// Without a `second` sale, the first has both families.
data SampleLoad {
  first: SampleSale,
  second: SampleSale?,
  is_reopened: Bool,
  lines: [SampleLine; 6],
}

// Grades 0 to 2 are in family 0, and the rest are in family 1.
fn lines_of(sample: SampleLoad) -> List<Line> {
  List.filled_by(6, i => {
    SampleLine { price, usual_price, weighed_in, weighed_out } = sample.lines[i]
    Line { grade_id: i, family_id: i / 3, price, usual_price, weighed_in, weighed_out }
  })
}

data Sold { load_id: Int, who: Int, sale: Sale }

fn sample_sales(load_id: Int, sample: SampleLoad) -> List<Sold> {
  lines = lines_of(sample)
  second = sample.second else return [sold(load_id, 1, sample.first, lines)]
  [sold(load_id, 1, sample.first, lines[..3]), sold(load_id, 2, second, lines[3..])]
}

fn sold(load_id: Int, number: Int, sample: SampleSale, lines: [Line]) -> Sold {
  sold_on = day("{if sample.is_last_year { 2026 } else { 2027 }}-01-1{sample.days_later}")
  Sold {
    load_id,
    who: sample.buyer.who,
    sale: Sale { number, buyer: sample.buyer.typed, sold_on, lines },
  }
}

// Its first figures were a slip, and have been corrected.
fn saved_load(id: Int, sample: SampleLoad) -> Load {
  sales = sample_sales(id, sample).map(it => it.sale)
  slip = Sale { ..sales[0], lines: sales[0].lines.map(line => Line { ..line, weighed_out: 999 }) }
  changes: List<state.Change> = [:sold(slip), :corrected(slip, sales[0])]
  history = changes.map(change => state.Entry { change, made_by: "sri", made_at: Moment.epoch() })
  Load {
    buyer: slip.buyer,
    sent_on: slip.sold_on,
    note: "",
    is_open: sample.is_reopened,
    sales,
    history,
  }
}

// Returns this year's report, and the sales that should count toward it.
fn report_on(samples: [SampleLoad]) -> (Report, List<Sold>) {
  var saved = Map<Int, Load>(), counted = List<Sold>()
  for id, sample in samples {
    saved[id] = saved_load(id, sample)
    if not sample.is_reopened {
      counted.append(sample_sales(id, sample).filter(it => it.sale.sold_on.year == 2027))
    }
  }

  (report(sales_in(saved, :this_year, day("2027-03-01"))), counted)
}

// With its families renamed, no sale can explain another, so one comparison gives their sum.
fn totals_of(counted: [Sold]) -> Totals {
  var lines = List<Line>()
  for i, one in counted {
    lines.append(one.sale.lines.map(it => Line { ..it, family_id: it.family_id + 2 * i }))
  }

  compare(lines).totals()
}

type SampleLoads = List<SampleLoad> where it.size <= 24

test "a report adds up any loads, in all, by load and by buyer, and puts them in order" (
  samples: SampleLoads,
) {
  (found, counted) = report_on(samples)
  expect found.totals == totals_of(counted)
  by_id = counted.group_by(it => it.load_id)
  expect found.loads.map(it => (it.sold_on, it.id, it.totals))
    == by_id
      .map((id, its) => (its[0].sale.sold_on, id, totals_of(its)))
      .sorted_by(it => (it.0, it.1))
  expect found.buyers == found.buyers.sorted_by(it => -it.totals.weighed_in)
  expect found.buyers.size == Set.of(counted.map(it => it.who)).size
  for sample in counted {
    theirs = counted.filter(it => it.who == sample.who)
    listed = found.buyers.filter(row => theirs.any(it => it.sale.buyer == row.buyer))
    load_count = by_id.count((_, its) => its.any(it => it.who == sample.who))
    expect listed.map(it => (it.load_count, it.totals)) == [(load_count, totals_of(theirs))]
  }
}

test "what cost us most is the six worst differences, each added up over the loads" (
  samples: SampleLoads,
) {
  (found, counted) = report_on(samples)
  costs = counted
    .map(it => compare(it.sale.lines))
    .flat_map(compared => moves_in(compared, 0) + moves_in(compared, 1))
    .filter(it => it.fate is :downgraded | :lost)

  var merged = List<Move>()
  for cost in costs {
    alike = costs.filter(it => it.from == cost.from and it.to == cost.to)
    sum = Move { ..cost, grams: alike.sum(it => it.grams), amount: alike.sum(it => it.amount) }
    if (sum.fate, sum.amount) != (Fate.lost, 0) and not merged.has(sum) { merged.push(sum) }
  }

  expect found.costliest.map(it => it.amount)
    == merged.map(it => it.amount).sorted()[..min(6, merged.size)]
  expect found.costliest.all(
    move => merged.has(move) and found.costliest.count(it => it == move) == 1
  )
}
