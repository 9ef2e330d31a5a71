// How a sale's prices and the usual ones decide what's downgraded. Every expected figure here was
// worked out by hand.
import test_tabs { BrowserTab, css }
import server/scenarios { TestClient, kill, start }
import ./helpers {
  bundle, clear_bottles, colored_bottles, correct, ends, hand_in, history, load, mixed_plastic,
  rows, sell, set_usual_price, tally, with_load,
}
import ./main { play }

with scenarios, test_tabs

fn differences(tab: BrowserTab) -> List<Text> { rows(tab, ".differences li > *", 3) }

test "bottles that were all bought as mixed plastic can't be priced at 0" {
  play(() => {
    (sri, _) = with_load([(clear_bottles, 50), (mixed_plastic, 20)])
    tab = sri.open_tab("/loads/1/weigh")
    tab.type("Buyer's weight for Clear bottles", "0")
    tab.type("Price per kg for Clear bottles", "0")
    tab.type("Buyer's weight for Mixed plastic", "70")
    tab.click("Save")
    expect load(sri, 1).stage is :unweighed
    expect tab.is_visible(
      "The buyer took no Clear bottles, but more Mixed plastic than we weighed. What would Clear bottles have fetched? Its usual price is Rp4,000 per kg, and here it can't be priced below Mixed plastic."
    )
    expect tab.value("Price per kg for Clear bottles") == "0"
    expect tab.value("Buyer's weight for Mixed plastic") == "70"

    tab.type("Price per kg for Clear bottles", "4000")
    tab.click("Save")
    expect rows(tab, ".ends > div > *", 3) == [
      "Sold in grade | 20 kg | 28.6% of 70 kg",
      "Downgraded | 50 kg | 71.4% (−Rp125,000)",
      "Lost | 0 kg | 0% (Rp0)",
    ]
    expect tally(tab).last() == "Sold for | Rp105,000"
  })
}

test "with no surplus beside it, a grade that the buyer took none of can be priced at 0" {
  play(() => {
    (sri, _) = with_load([(clear_bottles, 50), (mixed_plastic, 20)])
    sell(sri, 1, [(clear_bottles, 0), (mixed_plastic, 20)], prices: [0, 1_500])
    expect differences(sri.open_tab("/loads/1")) == ["Clear bottles lost | 50 kg | Rp0"]
  })
}

test "a grade that's bought as a usually cheaper one at its own price is downgraded, for good" {
  play(() => {
    (sri, _) = with_load([(clear_bottles, 50), (colored_bottles, 10), (mixed_plastic, 20)])
    sell(sri, 1, [(clear_bottles, 0), (colored_bottles, 0), (mixed_plastic, 80)], prices: [
      4_000, 2_500, 2_500,
    ])
    if each(false, true) {
      set_usual_price(sri, mixed_plastic, 3_000)
      kill()
      start([])
    }

    for address in ["/loads/1", "/"] {
      tab = sri.open_tab(address)
      expect rows(tab, ".ends > div > *", 3) == [
        "Sold in grade | 20 kg | 25% of 80 kg",
        "Downgraded | 60 kg | 75% (−Rp75,000)",
        "Lost | 0 kg | 0% (Rp0)",
      ]
      expect tally(tab) == [
        "Worth by our weights | Rp275,000",
        "Downgrading | −Rp75,000",
        "Lost weight | Rp0",
        "Sold for | Rp200,000",
      ]
    }
  })
}

test "a grade's usual price is refused too, if a usually cheaper surplus fetched more" {
  play(() => {
    (sri, _) = with_load([(colored_bottles, 10), (mixed_plastic, 20)])
    expect sell(sri, 1, [(colored_bottles, 0), (mixed_plastic, 30)], prices: [2_500, 3_000]) fails e
      and e.message.contains("What would Colored bottles have fetched?")

    sell(sri, 1, [(colored_bottles, 0), (mixed_plastic, 30)], prices: [3_000, 3_000])
    for address in ["/loads/1", "/"] {
      tab = sri.open_tab(address)
      expect differences(tab) == ["Colored bottles bought as Mixed plastic | 10 kg | Rp0"]
      expect tally(tab).last() == "Sold for | Rp90,000"
      expect tab.count(css(".cards p.muted")) == 0
    }
  })
}

test "a surplus comes first from a shortage at its own price" {
  play(() => {
    (sri, _) = with_load([(clear_bottles, 10), (colored_bottles, 10), (mixed_plastic, 20)])
    tab = sri.open_tab("/loads/1/weigh")
    tab.type("Buyer's weight for Colored bottles", "0")
    tab.type("Buyer's weight for Mixed plastic", "30")
    tab.type("Price per kg for Mixed plastic", "2500")
    tab.type("Buyer's weight for Clear bottles", "10")
    expect tab.texts(css("output")) == ["Rp115,000", "10 kg", "0 kg"]
    tab.type("Buyer's weight for Clear bottles", "0")
    tab.click("Save")
    expect differences(tab) == [
      "Colored bottles bought as Mixed plastic | 10 kg | Rp0",
      "Clear bottles lost | 10 kg | −Rp40,000",
    ]
    expect tally(tab).last() == "Sold for | Rp75,000"
  })
}

test "nothing is upgraded at one price, and a price is believed if the buyer took some" {
  play(() => {
    (sri, _) = with_load([(clear_bottles, 10), (mixed_plastic, 40)])
    sell(sri, 1, [(clear_bottles, 25), (mixed_plastic, 25)], prices: [2_000, 2_000])
    expect differences(sri.open_tab("/loads/1")) == [
      "Mixed plastic lost | 15 kg | −Rp30,000",
      "Clear bottles beyond what we weighed | 15 kg | +Rp30,000",
    ]

    _ = bundle(sri, [hand_in(sri, [(clear_bottles, 50), (mixed_plastic, 20)])])
    sell(sri, 2, [(clear_bottles, 40), (mixed_plastic, 30)], prices: [1_000, 1_500])
    expect differences(sri.open_tab("/loads/2")) == [
      "Clear bottles lost | 10 kg | −Rp10,000",
      "Mixed plastic beyond what we weighed | 10 kg | +Rp15,000",
    ]
  })
}

test "a refusal names the best-paid surplus, even one that nobody collected" {
  play(() => {
    (sri, _) = with_load([(clear_bottles, 10)])
    expect sell(sri, 1, [(clear_bottles, 0), (colored_bottles, 4), (mixed_plastic, 6)], prices: [
      0, 1_000, 1_500,
    ]) fails e and e.message.ends_with("can't be priced below Mixed plastic.")
  })
}

test "the same weights only go by a new price list when their load is reopened and closed" {
  play(() => {
    (sri, _) = with_load([(clear_bottles, 10), (colored_bottles, 10), (mixed_plastic, 20)])
    set_usual_price(sri, mixed_plastic, 2_500)
    sell(sri, 1, [(clear_bottles, 0), (colored_bottles, 0), (mixed_plastic, 30)], prices: [
      4_000, 2_500, 2_500,
    ])
    set_usual_price(sri, clear_bottles, 4_500)
    correct(sri, 1, [])
    set_usual_price(sri, mixed_plastic, 1_500)
    correct(sri, 1, [])
    tab = sri.open_tab("/loads/1")
    expect tab.texts(css("#history p")) == ["Koordinator entered the buyer's weights"]
    expect differences(tab) == [
      "Clear bottles bought as Mixed plastic | 10 kg | −Rp15,000",
      "Colored bottles lost | 10 kg | −Rp25,000",
    ]

    for label in ["More", "Reopen to change its sheets", "Enter the buyer's weights", "Save"] {
      tab.click(label)
    }

    expect differences(tab) == [
      "Colored bottles bought as Mixed plastic | 10 kg | Rp0",
      "Clear bottles lost | 10 kg | −Rp40,000",
    ]
    expect tab.texts(css("#history p")) == [
      "Koordinator entered the buyer's weights",
      "Koordinator reopened the load",
      "Koordinator saved the buyer's weights and closed the load again",
      "Grades with the same price were ranked by that day's price list.",
    ]
  })
}

// Returns Sri. Load 1 was sold as 30 kg of mixed plastic, whose usual price has since gone up.
fn with_free_downgrade() -> TestClient {
  (sri, _) = with_load([(colored_bottles, 10), (mixed_plastic, 20)], "Joko")
  sell(sri, 1, [(colored_bottles, 0), (mixed_plastic, 30)], prices: [2_500, 2_500])
  set_usual_price(sri, mixed_plastic, 3_000)
  sri
}

test "mending a sale's buyer and date keeps its figures, until a weight is corrected" {
  play(() => {
    sri = with_free_downgrade()
    tab = sri.open_tab("/loads/1/weigh")
    tab.click("Save")
    expect history(sri, 1).size == 1

    tab.visit("/loads/1/weigh")
    tab.type("Buyer", "Pak Joko")
    tab.type("Sold on", "2027-02-27")
    tab.click("Save")
    kill()
    start([])
    for address in ["/", "/loads/1"] {
      tab.visit(address)
      expect differences(tab) == ["Colored bottles bought as Mixed plastic | 10 kg | Rp0"]
      expect tally(tab).last() == "Sold for | Rp75,000"
    }

    expect tab.texts(css("#history li:nth-child(2) p")) == [
      "Koordinator made a correction",
      "Buyer: Joko → Pak Joko",
      "Sold on: Feb 28, 2027 → Feb 27, 2027",
    ]

    tab.visit("/loads/1/weigh")
    tab.type("Buyer's weight for Mixed plastic", "29")
    tab.click("Save")
    expect differences(tab) == [
      "Colored bottles lost | 10 kg | −Rp25,000",
      "Mixed plastic beyond what we weighed | 9 kg | +Rp22,500",
    ]
    expect tally(tab).last() == "Sold for | Rp72,500"
  })
}

test "a family or a grade with nothing weighed doesn't make a correction of an unchanged sale" {
  play(() => {
    sri = with_free_downgrade()
    tab = sri.open_tab("/loads/1/weigh")
    tab.click("Metal")
    tab.type("Buyer's weight for Clear cups", "0")
    tab.type("Price per kg for Clear cups", "9000")
    tab.click("Save")
    expect history(sri, 1).size == 1
    expect ends(tab)[1..] == ["Downgraded | 10 kg | 33.3% (Rp0)", "Lost | 0 kg | 0% (Rp0)"]
    expect tally(tab).last() == "Sold for | Rp75,000"
  })
}

test "corrected prices are ranked by today's list, and changing them back doesn't undo that" {
  play(() => {
    tab = with_free_downgrade().open_tab("/")
    for (price, lost, extra, sold_for) in [
      ("2600", "−Rp26,000", "+Rp26,000", "Rp78,000"),
      ("2500", "−Rp25,000", "+Rp25,000", "Rp75,000"),
    ] {
      tab.visit("/loads/1/weigh")
      for grade in ["Colored bottles", "Mixed plastic"] {
        tab.type("Price per kg for {grade}", price)
      }

      tab.click("Save")
      expect tally(tab)[1..] == [
        "Downgrading | Rp0",
        "Lost weight | {lost}",
        "Extra weight | {extra}",
        "Sold for | {sold_for}",
      ]
    }

    expect tab.texts(css("#history li:nth-child(2) p.muted")) == [
      "Colored bottles, price: Rp2,500 → Rp2,600",
      "Mixed plastic, price: Rp2,500 → Rp2,600",
      "Grades with the same price were ranked by that day's price list.",
    ]
    expect tab.texts(css("#history li:nth-child(3) p.muted"))
      == ["Colored bottles, price: Rp2,600 → Rp2,500", "Mixed plastic, price: Rp2,600 → Rp2,500"]
  })
}

test "a correction's form shows the figures that saving it would give" {
  play(() => {
    sri = with_free_downgrade()
    tab = sri.open_tab("/loads/1/weigh")
    kept: List<Text> = ["Rp75,000", "10 kg", "0 kg"]
    expect tab.texts(css("output")) == kept
    tab.type("Buyer's weight for Mixed plastic", "29")
    expect tab.texts(css("output")) == ["Rp72,500", "0 kg", "10 kg"]

    // A grade with nothing weighed in or out isn't part of the sale.
    tab.type("Buyer's weight for Mixed plastic", "30")
    tab.type("Buyer's weight for Clear bottles", "0")
    expect tab.texts(css("output")) == kept
    tab.click("Save")
    expect history(sri, 1).size == 1

    helpers.reopen(sri, 1)
    tab.visit("/loads/1/weigh")
    expect tab.texts(css("output")) == ["Rp75,000", "0 kg", "10 kg"]
  })
}

test "mending a sale's buyer isn't refused over prices that today's list would refuse" {
  play(() => {
    (sri, _) = with_load([(colored_bottles, 20), (mixed_plastic, 10)])
    sell(sri, 1, [(colored_bottles, 30), (mixed_plastic, 0)], prices: [2_500, 1_500])
    set_usual_price(sri, mixed_plastic, 3_000)
    tab = sri.open_tab("/loads/1/weigh")
    tab.type("Buyer", "Tini")
    tab.click("Save")
    expect load(sri, 1).buyers == ["Tini"]
    expect differences(tab) == [
      "Mixed plastic lost | 10 kg | −Rp15,000",
      "Colored bottles beyond what we weighed | 10 kg | +Rp25,000",
    ]
    expect tally(tab).last() == "Sold for | Rp75,000"

    expect correct(sri, 1, [(colored_bottles, 29)]) fails e
      and e.message.contains("What would Mixed plastic have fetched?")
  })
}
