// Bundling, through the page.
import test_tabs { becomes_true, css, in_row, role }
import server/scenarios
import ./helpers {
  accept, bundle, cardboard, clear_bottles, hand_in, new_group, rows, sheet, tally,
}
import ./main { play }

with scenarios, test_tabs

test "a coordinator bundles sheets, swaps one for another, and unbundles the load" {
  play(() => {
    (sri, ani, budi) = new_group()
    accept(sri, hand_in(ani, [(cardboard, 2), (clear_bottles, 1.5)]))
    accept(sri, hand_in(budi, [(cardboard, 30)]))
    accept(sri, hand_in(budi, [(cardboard, 400)]))
    _ = hand_in(ani, [(cardboard, 7)])

    tab = sri.open_tab("/loads")
    expect tab.is_visible("No loads have been bundled yet.")
    tab.click("Bundle a load")
    expect not tab.is_visible("Sheet 4")
    tab.type("Buyer", "Pak Joko")
    tab.click("Bundle")
    expect tab.is_visible("Choose at least one sheet.")
    for title in ["Sheet 1", "Sheet 2"] { tab.click(in_row(title, role(:checkbox))) }
    expect tab.texts(css("output")) == ["2", "33.5 kg"]
    tab.click("Bundle")
    expect tally(tab) == ["Clear bottles | 1.5 kg", "Cardboard | 32 kg", "Total | 33.5 kg"]

    tab.click("Take out Sheet 1")
    tab.click("Add sheets")
    tab.click(in_row("Sheet 3", role(:checkbox)))
    tab.click("Add")
    expect rows(tab, "#sheets li a, #sheets .number", 2) == ["Sheet 2 | 30 kg", "Sheet 3 | 400 kg"]
    phone = ani.open_tab("/loads/1")
    expect phone.is_visible("2 sheets are from other volunteers.")
    expect phone.count(css("main button, main .button")) == 0

    tab.click("More")
    tab.click("Edit the details")
    tab.type("Buyer", "UD Maju")
    tab.click("Save")
    expect tab.is_visible("UD Maju · March 1, 2027")

    tab.click("More")
    tab.click("Unbundle")
    tab.click("Unbundle it")
    expect tab.is_visible("No loads have been bundled yet.")
    expect [1, 2, 3].all(id => sheet(sri, id).stage is :accepted)
  })
}

test "a volunteer who is changing a sheet as it's bundled is told why that's too late" {
  play(() => {
    (sri, ani, _) = new_group()
    id = hand_in(ani, [(cardboard, 2)])
    tab = ani.open_tab("/sheets/1/edit")
    tab.type("Cardboard", "20")
    tab.set_network(:late_request(2s))
    tab.click("Hand in again")
    _ = bundle(sri, [id])
    expect becomes_true(15s, () => tab.has_text(css("body"), "has been bundled into a load"))

    tab.set_network(:ok)
    tab.visit("/sheets/1")
    expect tab.is_visible("Load 1")
      and not tab.is_visible("Change")
      and not tab.is_visible("Withdraw")
    expect tally(tab) == ["Cardboard | 2 kg", "Total | 2 kg"]
  })
}

test "an earlier buyer is offered, and a blank one is refused" {
  play(() => {
    (sri, ani, _) = new_group()
    for buyer in ["Pak Joko", "UD Maju", "Pak Joko"] {
      _ = bundle(sri, [hand_in(ani, [(cardboard, 2)])], buyer)
    }

    tab = sri.open_tab("/loads/new")
    tab.type("Buyer", " ")
    tab.press("enter")
    expect tab.is_visible("Enter a name of up to 60 characters.")
    tab.type("Buyer", "jok")
    expect tab.texts(role(:option)) == ["Pak Joko"]
    tab.click(role(:option))
    expect tab.value("Buyer") == "Pak Joko"
  })
}
