// A volunteer's sheets, through the page.
import calls { Edit }
import test_tabs { css, open_blank_tab }
import server/scenarios { wait }
import ../share/values { Kilograms }
import ./helpers { bundle, cardboard, clear_bottles, hand_in, new_group, rows, sell, tally }
import ./main { play }
import ./materials { GradeDetails }

with scenarios, test_tabs

test "a volunteer hands in a sheet, changes it and withdraws it" {
  play(() => {
    tab = new_group().1.open_tab("/sheets")
    tab.click("Hand in a sheet")
    expect tab.value("Collected on") == "2027-03-01"
    tab.type("Collection point", "RT 03")
    tab.type("Clear bottles", "12.5")
    tab.type("Cardboard", "0.075")
    expect tab.texts(css("output")) == ["12.575 kg"]
    tab.click("Hand in")
    expect tab.is_visible("Ani · Mar 1, 2027 · RT 03") and tab.is_visible("Handed in")
    expect tally(tab) == ["Clear bottles | 12.5 kg", "Cardboard | 0.075 kg", "Total | 12.575 kg"]

    tab.click("Change")
    tab.type("Cardboard", "")
    tab.type("Iron", "3")
    tab.click("Hand in again")
    expect tally(tab) == ["Clear bottles | 12.5 kg", "Iron | 3 kg", "Total | 15.5 kg"]

    tab.click("Withdraw")
    tab.click("Withdraw it")
    expect tab.is_visible("No sheets have been handed in yet.")
  })
}

test "a mistake is explained, and a lost reply doesn't make a second sheet" {
  play(() => {
    ani = new_group().1
    tab = ani.open_tab("/sheets/new")
    tab.click("Hand in")
    expect tab.is_visible("Enter a weight for at least one grade.")
    tab.type("Iron", "12500")
    tab.click("Hand in")
    expect tab.is_visible("Enter a weight from 0 to 5,000 kg.") and tab.value("Iron") == "12500"
    tab.type("Iron", "1.250")
    tab.click("Hand in")
    expect tab.has_text(css(".field-error"), "such as 12,5 or 1250")

    tab.type("Iron", "12,5")
    tab.set_network(:lost_reply(1))
    tab.click("Hand in")
    wait(45s)
    expect tab.address() == "/sheets/1" and ani.send(Server.sheets.list(Query {})).total == 1
  })
}

test "a weight to the gram can be entered in English, and doesn't stop its form once it's saved" {
  play(() => {
    (sri, ani, _) = new_group()
    tab = ani.open_tab("/sheets/new")
    tab.type("Cardboard", "1,255")
    tab.click("Hand in")
    expect tab.is_visible("That could be two numbers. Write 1255 or 1,2550.")
    tab.type("Cardboard", "1,2550")
    tab.click("Hand in")
    tab.click("Change")
    tab.type("Clear bottles", "3")
    tab.click("Hand in again")
    expect tally(tab) == ["Clear bottles | 3 kg", "Cardboard | 1.255 kg", "Total | 4.255 kg"]

    sell(sri, bundle(sri, [1], on: "2027-03-01"), [(cardboard, 1.255), (clear_bottles, 3)])
    office = sri.open_tab("/loads/1/weigh")
    office.type("Buyer's weight for Clear bottles", "2")
    office.click("Save")
    expect tally(office).last() == "Sold for | Rp10,008"
  })
}

test "an English page that marks thousands with a point takes 1,250 as a kilo and a quarter" {
  play(() => {
    ani = new_group().1
    ani.open_tab("/account", browser: "phone").close()
    tab = open_blank_tab("phone")
    tab.set_language("en-ID")
    tab.visit("/sheets/new")
    tab.type("Cardboard", "1,250")
    tab.click("Hand in")
    expect helpers.sheet(ani, 1).grams == 1_250
  })
}

// Between them, these weights have from one to four digits, and from no decimals to three.
test "a weight that's typed as the page shows it is either saved exactly or refused" {
  set_time_limit(5m)
  play(() => {
    (ani, digits) = (new_group().1, each(1_000, 1_200, 1_250, 1_255, 4_999))
    for language in ["en-US", "id-ID"] {
      ani.open_tab("/account", browser: language).close()
      tab = open_blank_tab(language)
      tab.set_language(language)
      tab.visit("/sheets/new")
      for grams in [digits / 10, digits, digits * 10, digits * 100, digits * 999, digits * 1_000] {
        tab.type("Iron", Kilograms { grams }.text())
        figure = tab.texts(css("output"))[0].replace(" kg", "")
        tab.type("Iron", figure)
        tab.press("enter")
        if tab.count(css(".field-error")) > 0 {
          expect figure.size >= 5  // Anything shorter can't have a mark for thousands.
        } else {
          expect ani.send(Server.sheets.list(Query {})).rows[0].grams == grams
          tab.back()
        }
      }
    }
  })
}

test "a retired grade is left off a new sheet, but stays on one that has it" {
  play(() => {
    (sri, ani, _) = new_group()
    id = hand_in(ani, [(cardboard, 2)])
    office = sri.open_tab("/materials")
    office.click("Edit Cardboard")
    office.click("No longer collected")
    office.click("Save")
    expect not ani.open_tab("/sheets/new").is_visible("Cardboard")
    expect ani.open_tab("/sheets/{id}/edit").value("Cardboard") == "2"
  })
}

test "a grade that's added while a new sheet is being filled in can go on it" {
  play(() => {
    (sri, ani, _) = new_group()
    tab = ani.open_tab("/sheets/new")
    tab.type("Cardboard", "3")
    sri.send(Server.materials.add_grade(3, "Copper", 90_000))
    wait(5s)
    tab.type("Copper", "2")
    tab.click("Hand in")
    expect tally(tab) == ["Cardboard | 3 kg", "Copper | 2 kg", "Total | 5 kg"]
  })
}

test "every form of weights follows the price list, and keeps what's typed with its grade" {
  play(() => {
    sri = new_group().0
    _ = bundle(sri, [hand_in(sri, [(cardboard, 2)])])
    _ = hand_in(sri, [(cardboard, 2)])
    address = each("/loads/1/weigh", "/sheets/2/edit", "/sheets/new")
    prefix = if address.ends_with("weigh") { "Buyer's weight for " } else { "" }
    tab = sri.open_tab(address)
    tab.type("{prefix}Cardboard", "3")

    // Cardboard is renamed, retired and moved to the top of its family.
    was = GradeDetails { name: "Cardboard", price: 1_600, is_retired: false }
    now = GradeDetails { name: "Boxes", price: 9_000, is_retired: true }
    _ = sri.send(Server.materials.update_grade(cardboard, Edit.of(was, now)))
    sri.send(Server.materials.add_grade(1, "Film", 300))
    sri.send(Server.materials.add_family("Oil"))
    sri.send(Server.materials.add_grade(5, "Used oil", 5_000))
    wait(5s)
    if address.ends_with("weigh") {
      for family in ["Plastic", "Oil"] { tab.click(family) }
    }

    expect ["Boxes", "White paper", "Film", "Used oil"].map(grade => tab.value("{prefix}{grade}"))
      == ["3", "", "", ""]
  })
}

test "a coordinator lists, sorts and searches every sheet, and a volunteer only their own" {
  play(() => {
    (sri, ani, budi) = new_group()
    _ = hand_in(ani, [(cardboard, 20), (clear_bottles, 1.5)], place: "RT 01", on: "2027-02-20")
    _ = hand_in(budi, [(cardboard, 3)], place: "Pos ronda")
    _ = hand_in(ani, [(cardboard, 9)], place: "RT 02", on: "2027-01-05")
    tab = sri.open_tab("/sheets")
    expect rows(tab, "tbody tr > *", 6) == [
      "Sheet 3 | Ani | Jan 5, 2027 | RT 02 | 9 kg | Handed in",
      "Sheet 2 | Budi | Feb 27, 2027 | Pos ronda | 3 kg | Handed in",
      "Sheet 1 | Ani | Feb 20, 2027 | RT 01 | 21.5 kg | Handed in",
    ]
    for (asked, ids) in [
      ("sort=grams", "2 3 1"),
      ("sort=-collected_on", "2 1 3"),
      ("search=ronda", "2"),
      ("filter=stage:accepted", ""),
      ("page_size=2&page=2", "1"),
    ] {
      tab.visit("/sheets?{asked}")
      expect tab.texts(css("tbody a")).join(" ").replace("Sheet ", "") == ids
    }

    expect budi.open_tab("/sheets").texts(css("tbody a")) == ["Sheet 2"]
  })
}

test "the longest name and place can be searched for, but a vast query is refused" {
  play(() => {
    ani = new_group().1
    (name, place) = ("🌳".repeat(60), "🏠".repeat(60))
    _ = ani.send(Server.account.rename(Edit.of("Ani", name)))
    _ = hand_in(ani, [(cardboard, 2)], place)
    longest = Query {
      search: "1 {name} {place}",
      filter: Stage.all.map(stage => "stage:{stage.name}").join(","),
      sort: "-collected_on",
    }

    expect ani.send(Server.sheets.list(longest)).total == 1
    vast = List.filled_by(1_000, i => "stage:{i}").join(",")
    for query in [Query { search: vast }, Query { filter: vast }, Query { sort: vast }] {
      expect ani.send(Server.sheets.list(query)) fails e and e.message == "That search is too long."
    }
  })
}
