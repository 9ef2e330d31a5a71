import test_tabs { becomes_true, css, open_tab }
import server/scenarios
import ./account { join_by_form, signed_in }
import ./main { play }
import ./people { invited }

test "a newcomer sees the price list only once they're let in" with scenarios, test_tabs {
  play(() => {
    tab = open_tab("/materials", browser: "phone")
    join_by_form(tab, "Wawan")
    expect tab.is_visible("You've joined. Now ask a coordinator to let you in.")
    signed_in("sri").open_tab("/people").click("Let Wawan in")
    expect becomes_true(30s, () => tab.is_visible("There are no materials yet."))
  })
}

test "a coordinator keeps the list, and a volunteer sees it with the best grade first"
    with scenarios, test_tabs {
  play(() => {
    tab = signed_in("sri").open_tab("/materials")
    tab.click("Add a family")
    tab.type("Name", "Plastic")
    tab.click("Add")
    for (name, price) in [("Mixed", "1500"), ("Clear", "400")] {
      tab.click("Add a grade to Plastic")
      tab.type("Name", name)
      tab.type("Usual price (Rp per kg)", price)
      tab.click("Add")
    }

    tab.click("Edit Clear")
    tab.type("Usual price (Rp per kg)", "4000")
    tab.click("Save")
    tab.click("Edit Plastic")
    tab.type("Name", "Plastik")
    tab.click("Save")

    ani = invited("Ani").0.open_tab("/materials")
    expect ani.texts(css("main h2")) == ["Plastik"]
    expect ani.texts(css("main li > *")) == ["Clear", "Rp4,000", "Mixed", "Rp1,500"]
    expect ani.count(css("main button")) == 0
  })
}

test "no two grades or families have the same name, however it's spelled" with scenarios {
  play(() => {
    sri = signed_in("sri")
    sri.send(Server.materials.add_usual(:english))
    expect sri.send(Server.materials.add_family(" PLASTIC")) fails e
      and e.message == "That name is taken."
    expect sri.send(Server.materials.rename_family(2, Edit.of("Paper", "metal"))) fails e
      and e.kind is :invalid
    expect sri.send(Server.materials.add_grade(1, "cardboard", 5)) fails e
      and e.message == "That name is taken."
    expect sri.send(Server.materials.add_grade(99, "Foil", 5)) fails e and e.kind is :not_found
  })
}

test "a doubled space doesn't make a second grade of the same name" with scenarios {
  play(() => {
    sri = signed_in("sri")
    sri.send(Server.materials.add_usual(:english))
    expect sri.send(Server.materials.add_grade(1, "Clear  bottles", 4_000)) fails e
      and e.message == "That name is taken."
  })
}

test "a grade may keep a name that it already shares" {
  var db = State {}
  db.grades.insert(1, state.Grade { family_id: 1, name: "Tin cans", price: 5 })
  db.grades.insert(2, state.Grade { family_id: 1, name: "Tin  cans", price: 5 })
  check_grade_name(db, 2, "Tin  cans")
  expect check_grade_name(db, 2, "Tin cans") fails e and e.message == "That name is taken."
}

test "the usual list comes in the coordinator's language, and only once" with scenarios {
  play(() => {
    sri = signed_in("sri")
    sri.send(Server.materials.add_usual(:indonesian))
    expect sri.send(Server.materials.add_usual(:english)) fails e and e.kind is :invalid
    expect sri.send(Server.materials.list()).map(it => (copy it.name, it.grades.size))
      == [("Plastik", 4), ("Kertas", 3), ("Logam", 3), ("Kaca", 2)]
  })
}
