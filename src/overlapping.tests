// Someone else changes a load's sales while a form is open. Every expected figure here was worked
// out by hand.
import test_tabs { BrowserTab, css }
import server/scenarios { TestClient, wait }
import ../share/values { Thousandths }
import ./helpers {
  add_sale, bundle, cancel_sale, cardboard, clear_bottles, close, correct, details, edit_load,
  glass_bottles, hand_in, history, invite_dewi, iron, load, metal, paid, paper, plastic, reopen,
  sell, unsold, with_load,
}
import ./main { play }

with scenarios, test_tabs

const bottles_and_cardboard: List<(Int, Thousandths)> = [(clear_bottles, 50), (cardboard, 104)]

fn sell_paper_to_tini(dewi: TestClient) {
  tab = dewi.open_tab("/loads/1/weigh")
  tab.click("Plastic")
  tab.type("Buyer", "Tini")
  tab.type("Sold on", "2027-03-01")
  tab.type("Buyer's weight for Cardboard", "100")
  tab.click("Save")
}

// The page may or may not have heard of this by the time that its form is saved.
fn meanwhile(tab: BrowserTab, change: fn()) {
  has_heard = each(true, false)
  if not has_heard { tab.set_network(:offline) }
  change()
  if has_heard { wait(15s) } else { tab.set_network(:ok) }
}

fn expect_both_sales(sri: TestClient, tab: BrowserTab) {
  expect tab.texts(css("section[id^=sale] hgroup > *"))
    == ["Sale 1 · Tini · Mar 1, 2027", "Paper", "Sale 2 · Joko · Feb 28, 2027", "Plastic"]
  expect paid(tab) == ["Rp352,000", "Rp160,000", "Rp192,000"] and unsold(tab).is_empty()
  expect history(sri, 1).map(it => it.change) is [:sold(_), :sold(_)]
}

test "a load with no sale gets the form for its first, whichever sale the address names" {
  play(() => {
    (sri, _) = with_load(bottles_and_cardboard, "Joko")
    tab = sri.open_tab("/loads/1/weigh?sale=2")
    expect tab.texts(css("h1")) == ["The buyer's weights"]
    expect tab.value("Buyer") == "Joko" and tab.value("Sold on") == "2027-02-28"
    tab.click("Paper")
    tab.type("Buyer's weight for Clear bottles", "50")
    tab.click("Save")
    expect load(sri, 1).sales.map(it => it.number) == [1] and paid(tab) == ["Rp200,000"]

    tab.click("Add a sale")
    expect tab.texts(css("h1")) == ["Add a sale"]
    expect tab.value("Buyer") == "" and tab.value("Sold on") == "2027-03-01"
  })
}

test "a first sale that someone else's gets ahead of is added as the second" {
  play(() => {
    (sri, _) = with_load(bottles_and_cardboard, "Joko")
    dewi = invite_dewi()
    tab = sri.open_tab("/loads/1")
    tab.click("Enter the buyer's weights")
    tab.click("Paper")
    tab.type("Buyer's weight for Clear bottles", "48")
    meanwhile(tab, () => sell_paper_to_tini(dewi))
    expect tab.value("Buyer") == "Joko" and tab.value("Sold on") == "2027-02-28"
    tab.click("Save")
    expect_both_sales(sri, tab)
  })
}

test "it's refused if it has the other's family, and keeps what was typed" {
  play(() => {
    (sri, _) = with_load(bottles_and_cardboard, "Joko")
    dewi = invite_dewi()
    tab = sri.open_tab("/loads/1/weigh")
    tab.type("Buyer's weight for Clear bottles", "48")
    tab.type("Buyer's weight for Cardboard", "104")
    sell_paper_to_tini(dewi)
    tinis = load(sri, 1).sales
    wait(15s)
    tab.click("Save")
    expect tab.is_visible("Paper is already in the sale to Tini, and can't be in two.")
    expect load(sri, 1).sales == tinis
    expect ["Buyer", "Buyer's weight for Clear bottles", "Buyer's weight for Cardboard"].map(
      label => tab.value(label)
    ) == ["Joko", "48", "104"]
    for label in ["Paper", "Save"] { tab.click(label) }
    expect_both_sales(sri, tab)
  })
}

test "it's refused while the other's sale is reopened, and is saved once that's closed" {
  play(() => {
    (sri, _) = with_load(bottles_and_cardboard, "Joko")
    dewi = invite_dewi()
    tab = sri.open_tab("/loads/1/weigh")
    tab.click("Paper")
    tab.type("Buyer's weight for Clear bottles", "48")
    meanwhile(tab, () => {
      sell_paper_to_tini(dewi)
      reopen(dewi, 1)
    })

    tab.click("Save")
    expect tab.is_visible("This load is open. Enter the buyer's weights before you add a sale.")
    meanwhile(tab, () => close(dewi, 1))
    tab.click("Save")
    expect load(sri, 1).buyers == ["Tini", "Joko"]
    expect paid(tab) == ["Rp352,000", "Rp160,000", "Rp192,000"]
    expect history(sri, 1).map(it => it.change)
      is [:sold(_), :reopened, :closed_again(_, _), :sold(_)]
  })
}

test "a reload doesn't turn the form for a first sale into a correction of someone else's" {
  play(() => {
    (sri, _) = with_load(bottles_and_cardboard, "Joko")
    dewi = invite_dewi()
    tab = sri.open_tab("/loads/1/weigh")
    tab.type("Buyer's weight for Clear bottles", "48")
    sell_paper_to_tini(dewi)
    tab.reload()
    tab.type("Buyer", "Joko")
    tab.type("Sold on", "2027-02-28")
    tab.type("Buyer's weight for Clear bottles", "48")
    tab.click("Save")
    expect_both_sales(sri, tab)
  })
}

test "until a load has a sale, the form for its first follows its buyer and date" {
  play(() => {
    (sri, _) = with_load(bottles_and_cardboard, "Joko")
    dewi = invite_dewi()
    tab = sri.open_tab("/loads/1/weigh")
    tab.click("Paper")
    tab.type("Buyer's weight for Clear bottles", "48")
    meanwhile(tab, () => edit_load(dewi, 1, details("Budi", "2027-02-27")))
    tab.click("Save")
    expect load(sri, 1).stage is :unweighed
    expect tab.value("Buyer") == "Budi" and tab.value("Sold on") == "2027-02-27"
    tab.click("Save")
    expect load(sri, 1).details == details("Budi", "2027-02-27") and load(sri, 1).stage is :weighed
  })
}

test "a correction doesn't become a save of other sales when its load is reopened" {
  play(() => {
    (sri, _) = with_load(bottles_and_cardboard, "Joko")
    dewi = invite_dewi()
    sell(sri, 1, [(clear_bottles, 50)], families: [plastic])
    add_sale(sri, 1, "Tini", "2027-03-01", [paper], [(cardboard, 104)])
    tab = sri.open_tab("/loads/1/weigh?sale=2")
    tab.type("Buyer's weight for Cardboard", "100")
    meanwhile(tab, () => {
      reopen(dewi, 1)
      if each(false, true) { run(dewi, 1, :cancel) }
    })

    before = load(sri, 1)
    for _ in 0..2 { tab.click("Save") }
    expect load(sri, 1) == before
    expect tab.is_visible(
      "This load was reopened while you were typing. Go back to it and choose “Enter the buyer's weights”, to save all of its sales together."
    )
  })
}

// ## Any form, whatever happens meanwhile

// What Dewi can do to a load. A step that makes no sense just then does nothing.
type Step = sell | correct | rename | cancel | reopen

// The sheet has 9 kg of each, and Dewi sells them in this order. She never sells the glass.
const for_sale: [(Int, Int); 3] = [(plastic, clear_bottles), (paper, cardboard), (metal, iron)]

fn run(dewi: TestClient, id: Int, step: Step) {
  now = load(dewi, id)
  match step {
    :sell => {
      (family, grade) =
        for_sale.first_where(it => not now.sales.any(sale => sale.covers(it.0))) else return
      if now.stage is :unweighed {
        sell(dewi, id, [(grade, 9)], families: [family])
      } else if now.stage is :weighed {
        add_sale(dewi, id, "Tini", "2027-03-01", [family], [(grade, 9)], prices: [1_000])
      }
    }
    :correct if now.stage is :weighed => correct(dewi, id, [(clear_bottles, 8)])
    :correct if now.stage is :reopened => close(dewi, id, [(clear_bottles, 8)])
    :rename => edit_load(dewi, id, details("Budi", "2027-03-01"))
    :cancel if now.sales.size > 1 => cancel_sale(dewi, id, now.sales.size - 1)
    :reopen => reopen(dewi, id)
    else => {}
  }
}

// `before` leads up to the form, and `numbers` are the saved sales that it's opened for.
table Opening | screen: Str    | before: List<Step>      | numbers: List<Int> {
  first_sale  | "weigh"        | []                      | []
  later_sale  | "sell"         | [:sell]                 | []
  only_sale   | "weigh"        | [:sell]                 | [1]
  sale_1      | "weigh?sale=1" | [:sell, :sell]          | [1]
  sale_2      | "weigh?sale=2" | [:sell, :sell]          | [2]
  closing     | "weigh"        | [:sell, :sell, :reopen] | [1, 2]
}

// Each of these leaves a load that some form wasn't opened for. Correcting closes a reopened load.
const interruptions: List<List<Step>> = [
  [],
  [:sell],
  [:sell, :rename, :correct],
  [:sell, :reopen],
  [:reopen, :cancel],
  [:correct, :sell, :reopen],
]

test "however hard she insists, a save changes only the sales that its form was opened for" {
  set_time_limit(5m)
  play(() => {
    (sri, _) = with_load(bottles_and_cardboard, "Joko")
    (dewi, opening) = (invite_dewi(), each(Opening.all))
    tab = sri.open_tab("/")
    for steps in interruptions {
      sheet = hand_in(sri, [(clear_bottles, 9), (cardboard, 9), (iron, 9), (glass_bottles, 9)])
      id = bundle(sri, [sheet])
      for step in opening.before { run(dewi, id, step) }
      tab.visit("/loads/{id}/{opening.screen}")
      fill_in(tab, opening)
      for step in steps { run(dewi, id, step) }
      (saved, entry_count) = (load(sri, id).sales, history(sri, id).size)
      wait(15s)
      for _ in 0..3 {
        for label in ["Keep mine", "Save"] {
          if tab.count(css("button", text: label)) > 0 { tab.click(label) }
        }
      }

      expect saved.all(it => opening.numbers.has(it.number) or load(sri, id).sales.has(it))
      added = history(sri, id)[entry_count..].map(it => it.change)
      expect added.all(change => match change {
        :sold(_) => opening.numbers.is_empty()
        :corrected(was, _) => opening.numbers.has(was.number)
        :closed_again(was, _) => was.all(it => opening.numbers.has(it.number))
        else => false
      })

      // Refusing everything would keep that rule.
      if steps.is_empty() or load(sri, id).stage is :weighed { expect added.size == 1 }
    }
  })
}

// Leaves the form with the glass in its first sale.
fn fill_in(tab: BrowserTab, opening: Opening) {
  if opening is :later_sale { tab.type("Buyer", "Wati") }
  if opening.numbers.is_empty() {
    for family in ["Plastic", "Paper", "Metal"] {
      if tab.count(css(".family h2", text: family)) == 1 { tab.click(family) }
    }
  } else {
    tab.click(css(`.sale:first-of-type [type=checkbox][value="4"]`))
  }

  tab.type("Buyer's weight for Glass bottles", "7")
}
