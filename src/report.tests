// A load's report, through the page. Every expected figure here was worked out by hand.
import test_tabs { BrowserTab, css }
import server/scenarios { TestClient }
import ./helpers {
  bundle, cardboard, clear_bottles, colored_bottles, glass_bottles, hand_in, iron, mixed_paper,
  mixed_plastic, new_group, plastic, rows, sell, tally, white_paper, with_load,
}
import ./main { play }

with scenarios, test_tabs

// Returns Sri and Ani. Load 1 has 50 kg of clear bottles, 20 of mixed plastic and 30 of mixed
// paper.
fn with_bundled_load() -> (TestClient, TestClient) {
  (sri, ani, budi) = new_group()
  first = hand_in(ani, [(clear_bottles, 35), (mixed_plastic, 20)])
  _ = bundle(sri, [first, hand_in(budi, [(clear_bottles, 15), (mixed_paper, 30)])])
  (sri, ani)
}

test "a coordinator enters the buyer's weights and prices, and sees what became of the load" {
  play(() => {
    tab = with_bundled_load().0.open_tab("/loads/1")
    tab.click("Enter the buyer's weights")
    expect tab.is_visible("We weighed 50 kg")
    tab.type("Buyer's weight for Clear bottles", "40")
    tab.type("Price per kg for Clear bottles", "4200")
    tab.type("Buyer's weight for Mixed plastic", "27")
    expect tab.texts(css("output")) == ["Rp208,500", "7 kg", "3 kg"]
    tab.click("Save")
    expect tab.is_focused("Buyer's weight for Mixed paper")

    // The paper's surplus can't explain the bottles' shortage.
    tab.type("Buyer's weight for Mixed paper", "32")
    tab.click("Save")
    expect rows(tab, ".ends > div > *", 3) == [
      "Sold in grade | 90 kg | 90% of 100 kg",
      "Downgraded | 7 kg | 7% (−Rp18,900)",
      "Lost | 3 kg | 3% (−Rp12,600)",
    ]
    for (fate, grams) in [("in-grade", 90_000), ("downgraded", 7_000), ("lost", 3_000)] {
      expect tab.attribute(css(".split-bar .{fate}"), "style") == "flex-grow: {grams};"
    }

    expect tally(tab) == [
      "Worth by our weights | Rp261,000",
      "Downgrading | −Rp18,900",
      "Lost weight | −Rp12,600",
      "Extra weight | +Rp1,400",
      "Sold for | Rp230,900",
    ]
    expect not tab.is_visible("Take out Sheet 1")
  })
}

test "1,250 kg that's copied from the English page isn't taken for a kilo and a quarter" {
  play(() => {
    (sri, _) = with_load([(cardboard, 1250)])
    tab = sri.open_tab("/loads/1/weigh")
    expect tab.is_visible("We weighed 1,250 kg")
    tab.type("Buyer's weight for Cardboard", "1,250")
    tab.click("Save")
    expect tab.texts(css(".field-error")) == ["That could be two numbers. Write 1250 or 1,25."]
    tab.type("Buyer's weight for Cardboard", "1250")
    tab.click("Save")
    expect tally(tab).last() == "Sold for | Rp2,000,000"
  })
}

test "the money that's shown adds up, even when each amount is rounded" {
  play(() => {
    (sri, ani, _) = new_group()

    // These are worth Rp3.2, of which Rp1.6 is lost and Rp1.6 is sold.
    sell(sri, bundle(sri, [hand_in(ani, [(cardboard, 0.002)])]), [(cardboard, 0.001)])
    expect tally(ani.open_tab("/loads/1")) == [
      "Worth by our weights | Rp3",
      "Downgrading | Rp0",
      "Lost weight | −Rp2",
      "Rounding | +Rp1",
      "Sold for | Rp2",
    ]
  })
}

test "a volunteer sees where each family's weight went, drawn, in words and grade by grade" {
  play(() => {
    (sri, ani) = with_bundled_load()
    sell(sri, 1, [
      (clear_bottles, 38),
      (colored_bottles, 4),
      (mixed_plastic, 25),
      (mixed_paper, 32),
    ])
    tab = ani.open_tab("/loads/1")
    expect tab.texts(css("article h3")) == ["Plastic", "Paper"]
    expect rows(tab, ".sources li > *", 2)
      == ["Clear bottles | 50 kg", "Mixed plastic | 20 kg", "Mixed paper | 30 kg", "Extra | 2 kg"]
    expect rows(tab, ".targets li > *", 2) == [
      "Clear bottles | 38 kg",
      "Colored bottles | 4 kg",
      "Mixed plastic | 25 kg",
      "Lost | 3 kg",
      "Mixed paper | 32 kg",
    ]
    expect ["in-grade", "downgraded", "lost", "extra"].map(fate => tab.count(css("path.{fate}")))
      == [3, 2, 1, 1]

    // The lost 3 kg leaves below the other 47 kg of bottles, and ends at the last node.
    outline = (tab.attribute(css("path.lost"), "d") else "").split(' ').list()
    expect outline[1].starts_with("104.7") and outline[7].starts_with("213.7")
    expect rows(tab, ".differences li > *", 3) == [
      "Clear bottles bought as Mixed plastic | 5 kg | −Rp12,500",
      "Clear bottles bought as Colored bottles | 4 kg | −Rp6,000",
      "Clear bottles lost | 3 kg | −Rp12,000",
      "Mixed paper beyond what we weighed | 2 kg | +Rp1,400",
    ]
    expect rows(tab, ".pin-first tbody tr > *", 7) == [
      "Clear bottles | Rp4,000 | 50 kg | 38 kg | 38 kg | 9 kg | 3 kg",
      "Colored bottles | Rp2,500 | – | 4 kg | – | – | –",
      "Mixed plastic | Rp1,500 | 20 kg | 25 kg | 20 kg | – | –",
      "Mixed paper | Rp700 | 30 kg | 32 kg | 30 kg | – | –",
    ]
  })
}

test "everyone sees what a correction changed, even after the load is reopened" {
  play(() => {
    (sri, ani) = with_bundled_load()
    sell(sri, 1, [(clear_bottles, 4), (mixed_plastic, 20), (mixed_paper, 30)])
    office = sri.open_tab("/loads/1")
    for label in ["More", "Correct the buyer's weights"] { office.click(label) }
    office.type("Buyer's weight for Clear bottles", "40")
    office.type("Price per kg for Mixed paper", "800")
    office.click("Save")
    expect tally(office).last() == "Sold for | Rp214,000"
    for label in [
      "More",
      "Reopen to change its sheets",
      "Take out Sheet 1",
      "Enter the buyer's weights",
      "Save",
    ] {
      office.click(label)
    }

    tab = ani.open_tab("/loads/1")
    expect not tab.is_visible("More")
    expect tab.texts(css("#history p")) == [
      "Koordinator entered the buyer's weights",
      "Koordinator made a correction",
      "Clear bottles, weighed out: 4 kg → 40 kg",
      "Mixed paper, price: Rp700 → Rp800",
      "Koordinator reopened the load",
      "Koordinator saved the buyer's weights and closed the load again",
      "Clear bottles, weighed in: 50 kg → 15 kg",
      "Mixed plastic, weighed in: 20 kg → 0 kg",
    ]
  })
}

test "the list of loads and a copied summary have the report's figures" {
  play(() => {
    (sri, ani) = with_bundled_load()
    sell(sri, 1, [(clear_bottles, 40), (mixed_plastic, 27), (mixed_paper, 30)])
    _ = bundle(sri, [hand_in(ani, [(cardboard, 8)])], buyer: "UD Maju", on: "2027-03-02")
    tab = ani.open_tab("/loads")
    expect rows(tab, "tbody tr > *", 7) == [
      "Load 2 | Mar 2, 2027 | UD Maju | 8 kg | – | – | Not weighed yet",
      "Load 1 | Feb 28, 2027 | Pak Joko | 100 kg | 7 kg | 3 kg | Rp221,500",
    ]

    tab.click("Load 1")
    tab.click("Copy a summary")
    expect tab.copied() == """
      Load 1 · Pak Joko · Feb 28, 2027
      Weighed in: 100 kg
      Sold in grade: 90 kg
      Downgraded: 7 kg (−Rp17,500)
      Lost: 3 kg (−Rp12,000)
      Sold for: Rp221,500
      • Clear bottles bought as Mixed plastic: 7 kg (−Rp17,500)
      • Clear bottles lost: 3 kg (−Rp12,000)
      """
  })
}

test "a sheet that's taken out while the weights are being typed stops the first save" {
  play(() => {
    (sri, _) = with_bundled_load()
    tab = sri.open_tab("/loads/1/weigh")
    for grade in ["Clear bottles", "Mixed plastic", "Mixed paper"] {
      tab.type("Buyer's weight for {grade}", "20")
    }

    sri.open_tab("/loads/1", browser: "phone").click("Take out Sheet 2")
    expect test_tabs.becomes_true(15s, () => tab.is_visible("We weighed 35 kg"))
    tab.click("Save")
    expect helpers.load(sri, 1).stage is :unweighed
      and tab.value("Buyer's weight for Clear bottles") == "20"
    tab.click("Save")
    expect tally(tab).last() == "Sold for | Rp124,000"
  })
}

// Checks that the three large weights are these, on load 1's page and in the overview, and that
// they're side by side, each on one line.
fn expect_large_weights(tab: BrowserTab, language: Str, weights: [Text]) {
  tab.resize(1_200, 800)
  for address in ["/loads/1", "/"] {
    tab.visit("{address}?lang={language}")
    expect tab.texts(css(".ends dt + dd")) == weights
    boxes = tab.bounding_boxes(css(".ends dt + dd"))

    // A line is under 50 pixels high at the largest size, and two are over that at the smallest.
    expect boxes.all(box => box.height < 50.0 and box.y == boxes[0].y)
    expect not boxes[0].overlaps(boxes[1]) and not boxes[1].overlaps(boxes[2])
    expect not tab.overflows_horizontally(css(".results, .ends, .ends dd"))
  }
}

test "at 1,200 pixels, 1,266.25 kg is on one line" {
  set_time_limit(2m)
  play(() => {
    (sri, ani, _) = new_group()
    sell(sri, bundle(sri, [hand_in(ani, [(clear_bottles, 1266.25)])]), [(clear_bottles, 1266.25)])
    expect_large_weights(sri.open_tab("/"), "en", ["1,266.25 kg", "0 kg", "0 kg"])
  })
}

test "at 1,200 pixels, three weights of 99,999.99 kg fit side by side, in either language" {
  set_time_limit(2m)
  play(() => {
    (sri, ani, _) = new_group()
    grades = [clear_bottles, white_paper, iron, glass_bottles, colored_bottles, cardboard]
    ids = List.filled_by(10, i => {
      hand_in(ani, grades.map(id => (id, if i == 0 { 4999.995 } else { 5000 })))
    })

    // Each of those grades has 49,999.995 kg. Two are downgraded, two are lost and two are sold.
    sell(sri, bundle(sri, ids), [
      (clear_bottles, 0),
      (mixed_plastic, 49_999.995),
      (white_paper, 0),
      (mixed_paper, 49_999.995),
      (iron, 0),
      (glass_bottles, 0),
      (colored_bottles, 49_999.995),
      (cardboard, 49_999.995),
    ])
    tab = sri.open_tab("/")
    expect_large_weights(tab, "en", List.filled(3, "99,999.99 kg"))
    expect_large_weights(tab, "id", List.filled(3, "99.999,99 kg"))
  })
}
