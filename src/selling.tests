// Selling a load a family at a time. Every expected figure here was worked out by hand.
import calls { Edit, Seen }
import tasks
import test_tabs { BrowserTab, css, role }
import server/scenarios { wait }
import ./bundling
import ./helpers {
  add_sale, bundle, cardboard, clear_bottles, colored_bottles, details, ends, fill_form, glass,
  glass_bottles, hand_in, history, invite_dewi, iron, load, metal, mixed_plastic, paid, paper,
  plastic, rows, sell, set_usual_price, sheet, tally, unsold, with_load,
}
import ./main { play }
import ./sample_loads { jokos_ends, with_mixed_load, with_one_sale, with_two_sales }
import ./weighing { Form }

with scenarios, test_tabs

fn shown_families(tab: BrowserTab) -> List<Text> { tab.texts(css(".family h2")) }

test "a buyer takes only the plastic, and the rest is unsold and not lost" {
  play(() => {
    (sri, ani) = with_mixed_load()
    tab = sri.open_tab("/loads/1/weigh")
    expect shown_families(tab) == ["Plastic", "Paper", "Metal", "Glass"]

    // Neither a weight nor a slip counts once its family is unticked.
    tab.type("Buyer's weight for Cardboard", "100")
    tab.type("Price per kg for Iron", "")
    for family in ["Paper", "Metal", "Glass"] { tab.click(family) }
    expect shown_families(tab) == ["Plastic"]
    tab.type("Buyer's weight for Clear bottles", "42")
    tab.type("Buyer's weight for Mixed plastic", "26")
    expect tab.texts(css("output")) == ["Rp207,000", "6 kg", "2 kg"]
    tab.click("Save")

    phone = ani.open_tab("/loads/1")
    expect ends(phone) == jokos_ends and paid(phone) == ["Rp207,000"]
    expect unsold(phone)
      == ["Cardboard | 104 kg", "Iron | 14 kg", "Glass bottles | 22 kg", "Total | 140 kg"]
    expect sri.send(Server.bundling.take_out(Seen.of(sheet(sri, 1)))) fails e
      and e.message.contains("Reopen it")
  })
}

test "a family that wasn't collected can be added, and its weight is extra" {
  play(() => {
    (sri, _) = with_load([(clear_bottles, 50)])
    tab = sri.open_tab("/loads/1/weigh")
    expect shown_families(tab) == ["Plastic"] and tab.count(css(".grade")) == 4
    tab.type("Buyer's weight for Clear bottles", "50")
    tab.click("Glass")
    tab.type("Buyer's weight for Glass bottles", "3")
    tab.click("Save")
    expect rows(tab, ".differences li > *", 3)
      == ["Glass bottles beyond what we weighed | 3 kg | +Rp1,500"]
    expect unsold(tab).is_empty() and tally(tab).last() == "Sold for | Rp201,500"
  })
}

test "the first sale's buyer and date are the load's own" {
  play(() => {
    (sri, _) = with_one_sale()
    tab = sri.open_tab("/loads/1/weigh")
    expect tab.value("Buyer") == "Joko" and tab.value("Sold on") == "2026-12-28"
    tab.type("Buyer", "Tini")
    tab.type("Sold on", "2026-12-19")
    tab.click("Save")
    expect tab.is_visible("The sale to Tini is dated before sheet 1 was collected.")
    tab.type("Sold on", "2026-12-20")
    tab.click("Save")
    expect load(sri, 1).details == details("Tini", "2026-12-20") and history(sri, 1).size == 2
  })
}

test "a form can't add a sale or leave one out" {
  play(() => {
    (sri, _) = with_one_sale()
    var form = fill_form(sri, 1, :correction, [])
    form.typed.sales = if each(true, false) { [] } else { form.opened.sales + form.opened.sales }
    expect sri.send(form.saving()) fails e and e.message == "That form is for other sales."
  })
}

test "a load's first sale can't be sent as a correction" {
  play(() => {
    (sri, _) = with_mixed_load()
    expect sri.send(Server.weighing.saved_form(1, 1)) is none
    blank = fill_form(sri, 1, :first_sale, []).opened
    empty = Form { ..blank, sales: [] }
    (saved, typed) = (each(empty, blank), each(empty, blank))
    expect sri.send(Server.weighing.save(1, 1, Edit.of(saved, typed))) fails e
      and e.message == "That form is for other sales."
  })
}

test "a second buyer takes the paper and the metal, and the load has both sales and their totals" {
  play(() => {
    (sri, ani) = with_one_sale()
    tab = sri.open_tab("/loads/1")
    tab.click("Add a sale")
    expect shown_families(tab) == ["Paper", "Metal", "Glass"]
    expect tab.is_disabled("Plastic (in another sale)")
    expect tab.value("Buyer") == "" and tab.value("Sold on") == "2027-03-01"
    tab.type("Buyer", "Budi")
    tab.type("Sold on", "2027-01-05")
    tab.click("Glass")
    tab.type("Buyer's weight for Cardboard", "90")
    tab.type("Price per kg for Cardboard", "1800")
    tab.type("Buyer's weight for Mixed paper", "10")
    tab.type("Buyer's weight for Iron", "14")
    tab.click("Save")
    tab.click("Add a sale")
    expect shown_families(tab) == ["Glass"] and tab.value("Buyer") == ""
    tab.click("Cancel")
    expect tab.is_visible("Correct Sale 2")
    tab.set_printing(true)
    expect not tab.is_visible("Correct Sale 2")

    phone = ani.open_tab("/loads/1")
    expect phone.texts(css("section[id^=sale] hgroup > *"))
      == ["Sale 1 · Joko · Dec 28, 2026", "Plastic", "Sale 2 · Budi · Jan 5, 2027", "Paper, Metal"]
    expect ends(phone, "#sale-1") == jokos_ends
    expect ends(phone, "#sale-2") == [
      "Sold in grade | 104 kg | 88.1% of 118 kg",
      "Downgraded | 10 kg | 8.5% (−Rp11,000)",
      "Lost | 4 kg | 3.4% (−Rp7,200)",
    ]
    expect ends(phone, "#totals") == [
      "Sold in grade | 166 kg | 88.3% of 188 kg",
      "Downgraded | 16 kg | 8.5% (−Rp26,000)",
      "Lost | 6 kg | 3.2% (−Rp15,200)",
    ]
    expect paid(phone) == ["Rp432,000", "Rp207,000", "Rp225,000"]
    expect unsold(phone) == ["Glass bottles | 22 kg", "Total | 22 kg"]
    expect phone.texts(css(".pin-first tbody tr > :first-child"))
      == ["Clear bottles", "Mixed plastic", "Cardboard", "Mixed paper", "Iron"]
    expect phone.count(css("main .button")) == 0

    phone.click("Copy a summary")
    expect phone.copied() == """
      Load 1 · Joko, Budi · Dec 28, 2026
      Weighed in: 188 kg
      Sold in grade: 166 kg
      Downgraded: 16 kg (−Rp26,000)
      Lost: 6 kg (−Rp15,200)
      Sold for: Rp432,000

      Sale 1 · Joko · Dec 28, 2026
      Weighed in: 70 kg
      Sold in grade: 62 kg
      Downgraded: 6 kg (−Rp15,000)
      Lost: 2 kg (−Rp8,000)
      Sold for: Rp207,000
      • Clear bottles bought as Mixed plastic: 6 kg (−Rp15,000)
      • Clear bottles lost: 2 kg (−Rp8,000)

      Sale 2 · Budi · Jan 5, 2027
      Weighed in: 118 kg
      Sold in grade: 104 kg
      Downgraded: 10 kg (−Rp11,000)
      Lost: 4 kg (−Rp7,200)
      Sold for: Rp225,000
      • Cardboard bought as Mixed paper: 10 kg (−Rp11,000)
      • Cardboard lost: 4 kg (−Rp7,200)

      Unsold: 22 kg
      • Glass bottles: 22 kg
      """
  })
}

test "a sale is refused for another's family, for no family, for its date, or from a volunteer" {
  play(() => {
    (sri, ani) = with_two_sales()
    expect add_sale(sri, 1, "Tini", "2027-02-01", [plastic], []) fails e
      and e.message == "Plastic is already in the sale to Joko, and can't be in two."
    form = fill_form(sri, 1, :later_sale, [(glass_bottles, 21)])
    expect ani.send(form.sold_to("Tini", "2027-02-01", [glass]).saving()) fails e
      and e.kind is :forbidden

    tab = sri.open_tab("/loads/1/sell")
    tab.type("Buyer's weight for Glass bottles", "21")
    tab.click("Save")
    expect tab.texts(css(".field-error")) == ["This is required."] and tab.is_focused("Buyer")
    tab.type("Buyer", "Tini")
    for (on, refusal) in [
      ("2026-12-19", "The sale to Tini is dated before sheet 1 was collected."),
      ("2027-03-02", "The sale to Tini is dated after today. Check its date."),
    ] {
      tab.type("Sold on", on)
      tab.click("Save")
      expect tab.is_visible(refusal) and tab.value("Sold on") == on
    }

    tab.type("Sold on", "2027-03-01")
    for label in ["Glass", "Save"] { tab.click(label) }
    expect tab.is_visible(
      "The sale to Tini has nothing weighed in or out. Tick a family that it covers."
    )
    tab.click("Glass")
    expect tab.value("Buyer") == "Tini" and tab.value("Buyer's weight for Glass bottles") == "21"
    expect history(sri, 1).size == 2
  })
}

test "of two sales at the same moment, both are saved unless they share a family" {
  play(() => {
    ((sri, ani), dewi) = (with_one_sale(), invite_dewi())
    of_glass = fill_form(sri, 1, :later_sale, [(glass_bottles, 21)])
      .sold_to("joko", "2027-02-01", [glass])
      .saving()
    of_metal =
      fill_form(dewi, 1, :later_sale, [(iron, 14)]).sold_to("Budi", "2027-02-01", [metal]).saving()
    replies = simulate(only: [], () => tasks.map_index(3, i => match i {
      0 => sri.post_call(of_glass)
      1 => dewi.post_call(of_glass)
      else => dewi.post_call(of_metal)
    }))

    is_saved = replies.map(reply => reply.status() == 200)
    expect is_saved[0] != is_saved[1] and is_saved[2]
    expect load(ani, 1).sales.map(it => it.number) == [1, 2, 3]
    expect load(ani, 1).sales.map(it => it.totals().paid / 1_000).sorted()
      == [10_500, 56_000, 207_000]
  })
}

test "someone whose family is sold while they type is told so, and keeps what they typed" {
  play(() => {
    (sri, _) = with_two_sales()
    tab = sri.open_tab("/loads/1/sell")
    tab.type("Buyer", "Tini")
    tab.type("Buyer's weight for Glass bottles", "20")
    add_sale(sri, 1, "joko", "2027-02-01", [glass], [(glass_bottles, 21)])
    wait(15s)
    tab.click("Save")
    expect tab.is_visible("Glass is already in the sale to joko, and can't be in two.")
    expect tab.value("Buyer") == "Tini" and tab.value("Buyer's weight for Glass bottles") == "20"
    tab.visit("/loads/1")
    expect unsold(tab).is_empty() and paid(tab).first() == "Rp442,500"
  })
}

test "each sale goes by the price list as it was when that sale was saved" {
  play(() => {
    (sri, ani) = with_load([(colored_bottles, 10), (mixed_plastic, 20), (cardboard, 104)])
    sell(sri, 1, [(colored_bottles, 0), (mixed_plastic, 30)], prices: [2_500, 2_500], families: [
      plastic,
    ])
    set_usual_price(sri, mixed_plastic, 3_000)
    add_sale(sri, 1, "Budi", "2027-03-01", [paper], [(cardboard, 104)])
    tab = ani.open_tab("/loads/1")
    expect ends(tab, "#sale-1")[1..]
      == ["Downgraded | 10 kg | 33.3% (Rp0)", "Lost | 0 kg | 0% (Rp0)"]
    expect paid(tab) == ["Rp241,400", "Rp75,000", "Rp166,400"]
  })
}

test "the list names all of a load's buyers, finds it by any of them, and says if it's partly sold" {
  play(() => {
    (sri, ani) = with_two_sales()
    sell(sri, bundle(sri, [hand_in(ani, [(iron, 2)])], "Tini"), [(iron, 2)])
    tab = ani.open_tab("/loads")
    expect rows(tab, "tbody tr > *", 7) == [
      "Load 2 | Feb 28, 2027 | Tini | 2 kg | 0 kg | 0 kg | Rp8,000",
      "Load 1 | Dec 28, 2026 | Joko, Budi | 210 kg | 16 kg | 6 kg | Rp432,000 Partly sold",
    ]

    buyer = each("Joko", "Budi")
    tab.type("Search", buyer)
    wait(1s)
    expect tab.texts(css("tbody a")) == ["Load 1"]
    tab.type("Search", "")
    wait(1s)
    tab.click("Filter by buyer")
    expect tab.texts(role(:menuitemcheckbox)) == ["Budi (1)", "Joko (1)", "Tini (1)"]
    tab.click("{buyer} (1)")
    expect tab.texts(css("tbody a")) == ["Load 1"]

    add_sale(sri, 1, "joko", "2027-02-01", [glass], [(glass_bottles, 21)])
    tab.visit("/loads")
    expect rows(tab, "tbody tr > *", 7).last()
      == "Load 1 | Dec 28, 2026 | Joko, Budi | 210 kg | 16 kg | 7 kg | Rp442,500"
  })
}

test "a load is on the coordinators' to-do list while any of it is unsold" {
  play(() => {
    (sri, ani) = with_two_sales()
    to_do = ".to-do strong, .to-do small"
    tab = sri.open_tab("/")
    expect rows(tab, to_do, 2) == ["Sell the remaining 22 kg | Load 1 · Partly sold"]
    expect rows(ani.open_tab("/"), to_do, 2).is_empty()
    tab.click(css(".to-do a"))
    tab.type("Buyer", "bu")
    expect tab.texts(role(:option)) == ["Budi"]
    tab.click(role(:option))
    tab.type("Buyer's weight for Glass bottles", "21")
    for label in ["Save", "Overview"] { tab.click(label) }
    expect rows(tab, to_do, 2).is_empty()
  })
}
