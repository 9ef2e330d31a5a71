// Someone else changes a load's sales while a form is open. Every expected figure here was worked
// out by hand.
import calls { Seen }
import test_tabs { BrowserTab, css }
import server/scenarios { TestClient, wait }
import ./helpers {
  add_sale, bundle, cardboard, clear_bottles, details, edit_load, hand_in, history, load, new_group,
  paper, plastic, reopen, weigh,
}
import ./main { play }
import ./people { invited }
import ./selling { paid, unsold }
import ./weighing

with scenarios, test_tabs

// Returns the coordinators Sri and Dewi. Load 1 is for Joko, and has no sale yet.
fn with_jokos_load() -> (TestClient, TestClient) {
  (sri, ani, _) = new_group()
  _ = bundle(sri, [hand_in(ani, [(clear_bottles, 50), (cardboard, 104)])], "Joko")
  (sri, invited("Dewi", :coordinator).0)
}

fn sell_paper_to_tini(dewi: TestClient) {
  tab = dewi.open_tab("/loads/1/weigh")
  tab.click("Plastic")
  tab.type("Buyer", "Tini")
  tab.type("Sold on", "2027-03-01")
  tab.type("Buyer's weight for Cardboard", "100")
  tab.click("Save")
}

fn expect_both_sales(sri: TestClient, tab: BrowserTab) {
  expect tab.texts(css("section[id^=sale] hgroup > *"))
    == ["Sale 1 · Tini · Mar 1, 2027", "Paper", "Sale 2 · Joko · Feb 28, 2027", "Plastic"]
  expect paid(tab) == ["Rp352,000", "Rp160,000", "Rp192,000"] and unsold(tab).is_empty()
  expect history(sri, 1).map(it => it.change) is [:sold(_), :sold(_)]
}

test "a first sale that someone else's gets ahead of is added as the second" {
  play(() => {
    (sri, dewi) = with_jokos_load()
    tab = sri.open_tab("/loads/1")
    tab.click("Enter the buyer's weights")
    tab.click("Paper")
    tab.type("Buyer's weight for Clear bottles", "48")

    // Her page may or may not have heard of the other sale by the time that she saves.
    has_heard = each(true, false)
    if not has_heard { tab.set_network(:offline) }
    sell_paper_to_tini(dewi)
    if has_heard { wait(15s) } else { tab.set_network(:ok) }
    expect tab.value("Buyer") == "Joko" and tab.value("Sold on") == "2027-02-28"
    tab.click("Save")
    expect_both_sales(sri, tab)
  })
}

test "it's refused if it has the other's family, and keeps what was typed" {
  play(() => {
    (sri, dewi) = with_jokos_load()
    tab = sri.open_tab("/loads/1/weigh")
    tab.type("Buyer's weight for Clear bottles", "48")
    tab.type("Buyer's weight for Cardboard", "104")
    sell_paper_to_tini(dewi)
    tinis = load(sri, 1).sales
    wait(15s)
    tab.click("Save")
    expect tab.is_visible("Paper is already in the sale to Tini, and can't be in two.")
    expect load(sri, 1).sales == tinis
    expect ["Buyer", "Buyer's weight for Clear bottles", "Buyer's weight for Cardboard"].map(
      label => tab.value(label)
    ) == ["Joko", "48", "104"]
    for label in ["Paper", "Save"] { tab.click(label) }
    expect_both_sales(sri, tab)
  })
}

test "until a load has a sale, the form for its first follows its buyer and date" {
  play(() => {
    (sri, dewi) = with_jokos_load()
    tab = sri.open_tab("/loads/1/weigh")
    tab.click("Paper")
    tab.type("Buyer's weight for Clear bottles", "48")
    edit_load(dewi, 1, details("Budi", "2027-02-27"))
    wait(15s)
    expect tab.value("Buyer") == "Budi" and tab.value("Sold on") == "2027-02-27"
    tab.click("Save")
    expect load(sri, 1).is_open
    tab.click("Save")
    expect load(sri, 1).details == details("Budi", "2027-02-27") and not load(sri, 1).is_open
  })
}

test "a correction doesn't become a save of other sales when its load is reopened" {
  play(() => {
    (sri, dewi) = with_jokos_load()
    weigh(sri, 1, [(clear_bottles, 50)], families: [plastic])
    add_sale(sri, 1, "Tini", "2027-03-01", [paper], [(cardboard, 104, 1_600)])
    tab = sri.open_tab("/loads/1/weigh?sale=2")
    tab.type("Buyer's weight for Cardboard", "100")
    reopen(dewi, 1)
    if each(false, true) {
      dewi.send(Server.weighing.cancel_sale(1, Seen.of(load(dewi, 1).sales[1])))
    }

    before = load(sri, 1)
    wait(15s)
    for _ in 0..2 { tab.click("Save") }
    expect load(sri, 1) == before
    expect tab.is_visible(
      "This load was reopened while you were typing. Go back to it and choose “Enter the buyer's weights”, to save all of its sales together."
    )
  })
}
