// Selling a load a family at a time. Every expected figure here was worked out by hand.
import calls { Edit, Seen }
import test_tabs { BrowserTab, css }
import server/scenarios { TestClient }
import ./bundling
import ./helpers {
  bundle, cardboard, clear_bottles, details, ends, glass_bottles, hand_in, history, iron, load,
  mixed_plastic, new_group, plastic, rows, sheet, tally, weigh,
}
import ./main { play }
import ./weighing { Form }

with scenarios, test_tabs

// Returns Sri and Ani. Load 1 is for Joko, is open, and has 210 kg from all four families.
pub fn with_mixed_load() -> (TestClient, TestClient) {
  (sri, ani, _) = new_group()
  collected = hand_in(
    ani,
    [(clear_bottles, 50), (mixed_plastic, 20), (cardboard, 104), (iron, 14), (glass_bottles, 22)],
    on: "2026-12-20",
  )
  _ = bundle(sri, [collected], "Joko", "2026-12-28")
  (sri, ani)
}

// Joko has taken the plastic.
pub fn with_one_sale() -> (TestClient, TestClient) {
  (sri, ani) = with_mixed_load()
  weigh(sri, 1, [(clear_bottles, 42), (mixed_plastic, 26)], families: [plastic])
  (sri, ani)
}

fn shown_families(tab: BrowserTab) -> List<Text> { tab.texts(css(".family h2")) }
fn unsold(tab: BrowserTab) -> List<Text> { rows(tab, "#unsold .tally > div > *", 2) }
fn paid(tab: BrowserTab) -> List<Text> { tab.texts(css(".results .total dd")) }

const jokos_ends: List<Text> = [
  "Sold in grade | 62 kg | 88.6% of 70 kg",
  "Downgraded | 6 kg | 8.6% (−Rp15,000)",
  "Lost | 2 kg | 2.9% (−Rp8,000)",
]

test "a buyer takes only the plastic, and the rest is unsold and not lost" {
  play(() => {
    (sri, ani) = with_mixed_load()
    tab = sri.open_tab("/loads/1/weigh")
    expect shown_families(tab) == ["Plastic", "Paper", "Metal", "Glass"]

    // Neither a weight nor a slip counts once its family is unticked.
    tab.type("Buyer's weight for Cardboard", "100")
    tab.type("Price per kg for Iron", "")
    for family in ["Paper", "Metal", "Glass"] { tab.click(family) }
    expect shown_families(tab) == ["Plastic"]
    tab.type("Buyer's weight for Clear bottles", "42")
    tab.type("Buyer's weight for Mixed plastic", "26")
    expect tab.texts(css("output")) == ["Rp207,000", "6 kg", "2 kg"]
    tab.click("Save")

    phone = ani.open_tab("/loads/1")
    expect ends(phone) == jokos_ends and paid(phone) == ["Rp207,000"]
    expect unsold(phone)
      == ["Cardboard | 104 kg", "Iron | 14 kg", "Glass bottles | 22 kg", "Total | 140 kg"]
    expect sri.send(Server.bundling.take_out(Seen.of(sheet(sri, 1)))) fails e
      and e.message.contains("Reopen it")
  })
}

test "a family that wasn't collected can be added, and its weight is extra" {
  play(() => {
    (sri, ani, _) = new_group()
    _ = bundle(sri, [hand_in(ani, [(clear_bottles, 50)])])
    tab = sri.open_tab("/loads/1/weigh")
    expect shown_families(tab) == ["Plastic"] and tab.count(css(".grade")) == 4
    tab.type("Buyer's weight for Clear bottles", "50")
    tab.click("Glass")
    tab.type("Buyer's weight for Glass bottles", "3")
    tab.click("Save")
    expect rows(tab, ".differences li > *", 3)
      == ["Glass bottles beyond what we weighed | 3 kg | +Rp1,500"]
    expect unsold(tab).is_empty() and tally(tab).last() == "Sold for | Rp201,500"
  })
}

test "the first sale's buyer and date are the load's own" {
  play(() => {
    (sri, _) = with_one_sale()
    tab = sri.open_tab("/loads/1/weigh")
    expect tab.value("Buyer") == "Joko" and tab.value("Sold on") == "2026-12-28"
    tab.type("Buyer", "Tini")
    tab.type("Sold on", "2026-12-19")
    tab.click("Save")
    expect tab.is_visible("The sale to Tini is dated before sheet 1 was collected.")
    tab.type("Sold on", "2026-12-20")
    tab.click("Save")
    expect load(sri, 1).details == details("Tini", "2026-12-20") and history(sri, 1).size == 2
  })
}

test "a form can't add a sale or leave one out" {
  play(() => {
    (sri, _) = with_one_sale()
    saved = sri.send(Server.weighing.saved_form(1))
    forged = Form { ..saved, sales: if each(true, false) { [] } else { saved.sales + saved.sales } }
    expect sri.send(Server.weighing.save(1, Edit.of(saved, forged))) fails e
      and e.message == "That form is for other sales."
  })
}
