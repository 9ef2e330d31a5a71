// A load's table of places, through the page. Every expected figure here was worked out by hand.
import calls { Seen }
import test_tabs { BrowserTab, becomes_true, css }
import server/scenarios { TestClient }
import ../share/values { Place, Thousandths }
import ./bundling
import ./helpers {
  add_sale, bundle, cardboard, clear_bottles, glass_bottles, hand_in, iron, metal, mixed_paper,
  mixed_plastic, new_group, paper, plastic, rows, sell, set_usual_price, sheet, tally,
}
import ./main { play }
import ./people { invited }

with scenarios, test_tabs

fn headings(tab: BrowserTab) -> List<Text> { tab.texts(css("#places thead th")) }

fn lines(tab: BrowserTab, width: Size = 5) -> List<Text> {
  rows(tab, "#places tbody tr > *", width)
}

// Returns Sri, Ani and Budi. Load 1 is open, and has Ani's sheets 1 and 4 and Budi's 2 and 3.
fn with_four_sheets() -> (TestClient, TestClient, TestClient) {
  (sri, ani, budi) = new_group()
  ids = [
    hand_in(ani, [(clear_bottles, 30), (cardboard, 40)], "RT 03"),
    hand_in(budi, [(clear_bottles, 20), (mixed_plastic, 20)], "rt03"),
    hand_in(budi, [(cardboard, 64), (iron, 14)], "Masjid"),
    hand_in(ani, [(glass_bottles, 22)]),
  ]

  _ = bundle(sri, ids, "Joko")
  (sri, ani, budi)
}

fn sell_the_plastic(sri: TestClient) {
  sell(sri, 1, [(clear_bottles, 42), (mixed_plastic, 26)], families: [plastic])
}

const with_plastic_sold: List<Text> = [
  "RT 03 | 2 | 110 kg | 40 kg | Rp230,000",
  "Masjid | 1 | 78 kg | 78 kg | Rp0",
  "No place given | 1 | 22 kg | 22 kg | Rp0",
  "Total | 4 | 210 kg | 140 kg | Rp230,000",
]

test "an open load gives each place's sheets and weight, and a sale adds what they're worth" {
  play(() => {
    (sri, _, _) = with_four_sheets()
    tab = sri.open_tab("/loads/1")
    expect headings(tab) == ["Collection point", "Sheets", "Weight"]
    expect lines(tab, 3) == [
      "RT 03 | 2 | 110 kg",
      "Masjid | 1 | 78 kg",
      "No place given | 1 | 22 kg",
      "Total | 4 | 210 kg",
    ]
    expect tab.count(css("#places p")) == 0

    sell_the_plastic(sri)
    expect becomes_true(15s, () => lines(tab) == with_plastic_sold)
    expect headings(tab) == ["Collection point", "Sheets", "Weight", "Unsold", "Worth"]
    expect tally(tab).has("Worth by our weights | Rp230,000")
    expect tally(tab).has("Sold for | Rp207,000")

    set_usual_price(sri, clear_bottles, 9_000)
    tab.reload()
    expect lines(tab) == with_plastic_sold
  })
}

test "the places follow a second sale, its correction and its cancellation" {
  play(() => {
    (sri, _, _) = with_four_sheets()
    sell_the_plastic(sri)
    add_sale(
      sri,
      1,
      "Tini",
      "2027-03-01",
      [paper, metal],
      [(cardboard, 90), (mixed_paper, 10), (iron, 14)],
      prices: [1_800, 700, 4_000],
    )
    tab = sri.open_tab("/loads/1")
    expect lines(tab) == [
      "RT 03 | 2 | 110 kg | 0 kg | Rp302,000",
      "Masjid | 1 | 78 kg | 0 kg | Rp171,200",
      "No place given | 1 | 22 kg | 22 kg | Rp0",
      "Total | 4 | 210 kg | 22 kg | Rp473,200",
    ]

    tab.click("Correct Sale 2")
    tab.type("Price per kg for Cardboard", "2000")
    tab.click("Save")
    expect lines(tab) == [
      "RT 03 | 2 | 110 kg | 0 kg | Rp310,000",
      "Masjid | 1 | 78 kg | 0 kg | Rp184,000",
      "No place given | 1 | 22 kg | 22 kg | Rp0",
      "Total | 4 | 210 kg | 22 kg | Rp494,000",
    ]

    for label in ["Cancel Sale 2", "Cancel the sale"] { tab.click(label) }
    expect lines(tab) == with_plastic_sold
  })
}

test "a reopened load's places have no money, and a load with no sheets has no table" {
  play(() => {
    (sri, _, _) = with_four_sheets()
    sell_the_plastic(sri)
    tab = sri.open_tab("/loads/1")
    for label in ["More", "Reopen to change its sheets", "Take out Sheet 1"] { tab.click(label) }
    expect headings(tab) == ["Collection point", "Sheets", "Weight"]
    expect lines(tab, 3) == [
      "Masjid | 1 | 78 kg",
      "rt03 | 1 | 40 kg",
      "No place given | 1 | 22 kg",
      "Total | 3 | 140 kg",
    ]

    for id in 2..=4 { tab.click("Take out Sheet {id}") }
    expect tab.is_visible("This load has no sheets.") and not tab.is_visible("By place")
  })
}

test "a volunteer sees only their own sheets by place, and the rest in one row" {
  play(() => {
    (sri, ani, budi) = with_four_sheets()
    sell_the_plastic(sri)
    total = "Total | 4 | 210 kg | 140 kg | Rp230,000"
    tab = ani.open_tab("/loads/1")
    expect lines(tab) == [
      "RT 03 | 1 | 70 kg | 40 kg | Rp120,000",
      "No place given | 1 | 22 kg | 22 kg | Rp0",
      "Other volunteers' sheets | 2 | 118 kg | 78 kg | Rp110,000",
      total,
    ]
    expect tab.texts(css("#places p"))[0].starts_with("Only your own sheets are counted by place")
    expect not tab.received_text().contains("Masjid")

    // Ani's sheet 1 doesn't spell Budi's place.
    expect lines(budi.open_tab("/loads/1")) == [
      "Masjid | 1 | 78 kg | 78 kg | Rp0",
      "rt03 | 1 | 40 kg | 0 kg | Rp110,000",
      "Other volunteers' sheets | 2 | 92 kg | 62 kg | Rp120,000",
      total,
    ]
    expect lines(invited("Citra").0.open_tab("/loads/1"))
      == ["Other volunteers' sheets | 4 | 210 kg | 140 kg | Rp230,000", total]
  })
}

test "the lowest-numbered sheet spells a place and settles a tie, whenever it was bundled" {
  play(() => {
    (sri, ani, _) = new_group()
    for place in ["\u{200b} ", "Warung", "Balai", "BA\u{ad}LAI", "wa rung", "", "No place given"] {
      _ = hand_in(ani, [(iron, if place.is_empty() { 9 } else { 1 })], place)
    }

    _ = bundle(sri, [7, 6, 5, 4, 3])
    for id in [2, 1] {
      helpers.accept(sri, id)
      sri.send(Server.bundling.add_sheets(1, Seen.of([sheet(sri, id)])))
    }

    // Someone typed the first "No place given", so it's a place like any other.
    expect lines(sri.open_tab("/loads/1"), 3) == [
      "Warung | 2 | 2 kg",
      "Balai | 2 | 2 kg",
      "No place given | 1 | 1 kg",
      "No place given | 2 | 10 kg",
      "Total | 7 | 15 kg",
    ]
  })
}

test "a difference from rounding gets a line of its own, whichever way it goes" {
  play(() => {
    (sri, ani, _) = new_group()

    // Each of the first load's sheets is worth Rp876.4, and each of the second's is worth Rp877.8.
    for (each_sheet, all_three) in [
      (Thousandths.units(1_252), Thousandths.units(3_756)),
      (Thousandths.units(1_254), Thousandths.units(3_762)),
    ] {
      ids = ["A", "B", "C"].map(place => hand_in(ani, [(mixed_paper, each_sheet)], Place(place)))
      sell(sri, bundle(sri, ids), [(mixed_paper, all_three)])
    }

    expect lines(sri.open_tab("/loads/1")) == [
      "A | 1 | 1.252 kg | 0 kg | Rp876",
      "B | 1 | 1.252 kg | 0 kg | Rp876",
      "C | 1 | 1.252 kg | 0 kg | Rp876",
      "Rounding |  |  |  | +Rp1",
      "Total | 3 | 3.756 kg | 0 kg | Rp2,629",
    ]
    tab = sri.open_tab("/loads/2")
    expect lines(tab)[2..] == [
      "C | 1 | 1.254 kg | 0 kg | Rp878",
      "Rounding |  |  |  | −Rp1",
      "Total | 3 | 3.762 kg | 0 kg | Rp2,633",
    ]

    // A screen reader is told of every line, and of the headings.
    expect tab.attribute(css("#places table"), "aria-rowcount") == "6"
  })
}

fn expect_nothing_cut_off(tab: BrowserTab, width: Int) {
  box = tab.bounding_box(css("#places table"))
  expect box.x >= 0.0 and box.x + box.width <= F64(width)
  expect not tab.overflows_horizontally(css("#places :is(.data-table, tr, td)"))
}

test "a volunteer reads her places on a phone, in Indonesian" {
  play(() => {
    (sri, ani, _) = new_group()
    ids = [
      hand_in(ani, [(cardboard, 10)], "RT 05"),
      hand_in(ani, [(iron, 10)], "RT 02"),
      hand_in(ani, [(glass_bottles, 30)], "   "),
    ]

    sell(sri, bundle(sri, ids), [(cardboard, 10), (iron, 10), (glass_bottles, 30)])
    tab = ani.open_tab("/loads/1?lang=id")
    expect headings(tab) == ["Tempat timbang", "Setoran", "Berat", "Belum terjual", "Nilai"]
    tab.resize(390, 800)
    expect tab.is_visible("Per tempat") and tab.count(css("#places p")) == 0
    expect lines(tab) == [
      "RT 05 | 1 | 10 kg | 0 kg | Rp16.000",
      "RT 02 | 1 | 10 kg | 0 kg | Rp40.000",
      "Tanpa tempat | 1 | 30 kg | 0 kg | Rp15.000",
      "Jumlah | 3 | 50 kg | 0 kg | Rp71.000",
    ]
    expect_nothing_cut_off(tab, 390)
  })
}

test "many places, the longest name and large figures fit a phone, a desk and paper" {
  set_time_limit(2m)
  play(() => {
    (sri, ani, _) = new_group()
    ids = List.filled_by(40, i => {
      hand_in(
        ani,
        [(iron, 4999.999), (cardboard, 4999.999)],
        Place("{i.zero_pad(2)}{"W".repeat(58)}"),
      )
    })

    sell(sri, bundle(sri, ids), [(iron, 50_000)], prices: [1_000_000], families: [metal])
    tab = sri.open_tab("/loads/1")
    for (width, is_printing) in [(360, false), (800, false), (1_200, false), (718, true)] {
      tab.resize(width, 800)
      tab.set_printing(is_printing)
      expect lines(tab).size == 41
      expect lines(tab).last() == "Total | 40 | 399,999.92 kg | 199,999.96 kg | Rp199,999,960,000"
      expect_nothing_cut_off(tab, width)
    }
  })
}
