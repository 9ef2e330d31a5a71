// Putting a load's sales right. Every expected figure here was worked out by hand.
import calls { Seen }
import test_tabs { BrowserTab, css }
import server/scenarios { TestClient, kill, start }
import ./bundling
import ./helpers {
  accept, add_sale, cancel_sale, cardboard, clear_bottles, close, ends, glass, glass_bottles,
  hand_in, history, iron, load, mixed_plastic, paid, reopen, sell, sheet, unsold, white_paper,
}
import ./main { play }
import ./results
import ./sample_loads { jokos_ends, with_mixed_load, with_three_sales, with_two_sales }
import ./weighing

with scenarios, test_tabs

// All that an entry of the history says, apart from when it was made.
fn entry(tab: BrowserTab, number: Int) -> List<Text> {
  tab.texts(css("#history li:nth-child({number}) > div > :not(small)"))
}

fn add_sheet(sri: TestClient, id: Int) {
  accept(sri, id)
  sri.send(Server.bundling.add_sheets(1, Seen.of([sheet(sri, id)])))
}

test "a cancelled sale and an unticked family are unsold again, and stay in the history" {
  play(() => {
    (sri, ani) = with_three_sales()
    tab = sri.open_tab("/loads/1")
    for label in ["Cancel Sale 3", "Keep it"] { tab.click(label) }
    expect paid(tab).first() == "Rp442,500"
    for label in ["Cancel Sale 3", "Cancel the sale", "Correct Sale 2", "Metal", "Save"] {
      tab.click(label)
    }

    expect unsold(tab) == ["Iron | 14 kg", "Glass bottles | 22 kg", "Total | 36 kg"]
    expect paid(tab) == ["Rp376,000", "Rp207,000", "Rp169,000"]
    expect not tab.is_visible("Cancel Sale 1")
    expect cancel_sale(sri, 1, 0) fails e
      and e.message == "A load's first sale can't be cancelled, only corrected."
    expect cancel_sale(ani, 1, 1) fails e and e.kind is :forbidden

    kill()
    start([])
    phone = ani.open_tab("/loads/1")
    expect phone.count(css("#history li")) == 5 and phone.count(css("#history small")) == 5
    expect entry(phone, 1)[1] == "Sale 1 · Joko · Dec 28, 2026"
    expect entry(phone, 2) == [
      "Koordinator entered the buyer's weights",
      "Sale 2 · Budi · Jan 5, 2027",
      "Cardboard: 104 kg in, 90 kg out, at Rp1,800",
      "Mixed paper: 0 kg in, 10 kg out, at Rp700",
      "Iron: 14 kg in, 14 kg out, at Rp4,000",
      "Sold for Rp225,000, with 10 kg (−Rp11,000) downgraded and 4 kg (−Rp7,200) lost",
    ]
    expect entry(phone, 4) == [
      "Koordinator cancelled a sale",
      "Sale 3 · joko · Feb 1, 2027",
      "Glass bottles: 22 kg in, 21 kg out, at Rp500",
      "Sold for Rp10,500, with 0 kg (Rp0) downgraded and 1 kg (−Rp500) lost",
    ]
    expect entry(phone, 3)[1..] == entry(phone, 4)[1..]
    expect entry(phone, 5) == [
      "Koordinator made a correction",
      "Sale 2 · Budi · Jan 5, 2027",
      "Taken out of the sale: Iron: 14 kg in, 14 kg out, at Rp4,000",
      "Sold for Rp169,000, with 10 kg (−Rp11,000) downgraded and 4 kg (−Rp7,200) lost",
    ]

    add_sale(sri, 1, "Tini", "2027-03-01", [glass], [(glass_bottles, 22)])
    expect load(ani, 1).sales.map(it => it.number) == [1, 2, 4]
  })
}

test "a correction changes a sale's buyer, date, figures and families, and no other sale" {
  play(() => {
    (sri, _) = with_two_sales()
    before = load(sri, 1)
    tab = sri.open_tab("/loads/1/weigh?sale=2")
    tab.type("Buyer", "Tini")
    tab.type("Sold on", "2026-12-21")
    tab.type("Buyer's weight for White paper", "4")
    tab.click("Glass")
    tab.type("Buyer's weight for Glass bottles", "0")
    tab.click("Save")
    expect entry(tab, 3)[1..] == [
      "Sale 2 · Tini · Dec 21, 2026",
      "Buyer: Budi → Tini",
      "Sold on: Jan 5, 2027 → Dec 21, 2026",
      "Added to the sale: Glass bottles: 22 kg in, 0 kg out, at Rp500",
      "White paper, weighed out: 0 kg → 4 kg",
      "White paper, price: – → Rp2,200",
      "Sold for Rp233,800, with 10 kg (−Rp11,000) downgraded and 26 kg (−Rp18,200) lost",
    ]
    expect load(sri, 1).sales[0] == before.sales[0] and load(sri, 1).details == before.details
    expect sri.send(Server.weighing.cancel_sale(1, Seen.of(before.sales[1]))) fails e
      and e.code == "changed_elsewhere"
  })
}

test "a load that was sold whole is put right by unticking, and its history keeps the old figures" {
  play(() => {
    (sri, _) = with_mixed_load()
    sell(sri, 1, [
      (clear_bottles, 42),
      (mixed_plastic, 26),
      (cardboard, 0),
      (iron, 0),
      (glass_bottles, 0),
    ])
    tab = sri.open_tab("/loads/1")
    expect ends(tab).last() == "Lost | 142 kg | 67.6% (−Rp241,400)" and unsold(tab).is_empty()
    for label in ["More", "Correct the buyer's weights", "Paper", "Metal", "Glass", "Save"] {
      tab.click(label)
    }

    expect ends(tab) == jokos_ends and unsold(tab).last() == "Total | 140 kg"
    expect entry(tab, 1).last()
      == "Sold for Rp207,000, with 6 kg (−Rp15,000) downgraded and 142 kg (−Rp241,400) lost"
    expect entry(tab, 2)[2] == "Taken out of the sale: Cardboard: 104 kg in, 0 kg out, at Rp1,600"
  })
}

test "a reopened load's sales are saved together or not at all" {
  play(() => {
    (sri, ani) = with_two_sales()
    reopen(sri, 1)
    add_sheet(sri, hand_in(ani, [(white_paper, 5), (glass_bottles, 3)], on: "2026-12-21"))
    expect close(sri, 1) fails e
      and e.message == "Enter the buyer's weight for White paper, even if it's 0."
    expect add_sale(sri, 1, "Tini", "2027-03-01", [glass], [(glass_bottles, 25)]) fails e
      and e.message.starts_with("This load is open.")
    expect ani.send(Server.results.over(:all_time)).totals.paid == 0 and history(ani, 1).size == 3

    tab = sri.open_tab("/?period=all_time")
    expect tab.is_visible("No sale is dated in this period.") and not tab.is_visible("Unsold now")
    tab.click(css(".to-do a"))
    expect tab.texts(css(".sale h2"))
      == ["Sale 1 · Rp207,000", "Plastic", "Sale 2 · Rp225,000", "Paper", "Metal"]
    tab.click("Save")
    expect tab.is_focused("Buyer's weight for White paper")
    tab.type("Buyer's weight for White paper", "0")
    tab.click("Save")
    expect ends(tab, "#totals") == [
      "Sold in grade | 166 kg | 86% of 193 kg",
      "Downgraded | 16 kg | 8.3% (−Rp26,000)",
      "Lost | 11 kg | 5.7% (−Rp26,200)",
    ]
    expect unsold(tab) == ["Glass bottles | 25 kg", "Total | 25 kg"]
      and paid(tab).first() == "Rp432,000"
    expect tab.count(css("#history li")) == 4
      and entry(tab, 4).has("White paper, weighed in: 0 kg → 5 kg")
  })
}

test "while a load is reopened, a sale can be cancelled, and a family can move to another" {
  play(() => {
    (sri, _) = with_three_sales()
    reopen(sri, 1)
    tab = sri.open_tab("/loads/1")
    for label in ["Cancel Sale 3", "Cancel the sale", "Enter the buyer's weights"] {
      tab.click(label)
    }

    metal_in =
      [1, 2].map(number => css(`[data-sale="` + "{number}" + `"] [type=checkbox][value="3"]`))
    expect tab.is_disabled(metal_in[0])
    for box in reverse metal_in { tab.click(box) }
    tab.click("Save")
    expect paid(tab) == ["Rp432,000", "Rp263,000", "Rp169,000"]
  })
}

test "a reopened load can be closed from the address of a sale that has been cancelled" {
  play(() => {
    (sri, _) = with_two_sales()
    reopen(sri, 1)
    cancel_sale(sri, 1, 1)
    tab = sri.open_tab("/loads/1/weigh?sale=2")
    tab.click("Save")
    expect paid(tab) == ["Rp207,000"]
  })
}
