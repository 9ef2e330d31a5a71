// Two names that a reader would take for one are one name, wherever names are compared.
import calls { Edit }
import test_tabs { css, role }
import server/scenarios { TestClient, wait }
import ../share/values { Name }
import ./account { signed_in }
import ./helpers {
  add_sale, bundle, cancel_sale, cardboard, clear_bottles, details, edit_load, hand_in, iron, metal,
  paper, plastic, reopen, rows, sell, with_load,
}
import ./main { play }
import ./materials { GradeDetails }
import ./results

// What a keyboard or a paste from a chat can leave around a word.
table Gap        | text: Str {
  space          | " "
  nothing        | ""
  two_spaces     | "  "
  tab            | "\t"
  no_break_space | "\u{a0}"
  zero_width     | " \u{200b}"
  direction_mark | "\u{200e}"
  soft_hyphen    | "\u{ad} "
}

data Spelling { gaps: [Gap; 3], is_shouted: Bool }

fn Spelling.of(self, first: Str, second: Str) -> Name {
  text: Text = "{@gaps[0].text}{first}{@gaps[1].text}{second}{@gaps[2].text}"
  Name.of(if @is_shouted { text.upper_ascii() } else { text }) else panic("it's short")
}

test "a family or a grade can take any name but another's, however that's spelled" (
  spelling: Spelling,
) with scenarios {
  set_time_limit(2m)
  play(() => {
    sri = signed_in("sri")
    for name in ["Paper", "Botol PET"] { sri.send(Server.materials.add_family(name)) }
    for name in ["Foil", "Botol PET"] { sri.send(Server.materials.add_grade(1, name, 5)) }

    foil = GradeDetails { name: "Foil", price: 5, is_retired: false }
    for (added, renamed, status) in [("PET", "PET", 400), ("PE", "PP", 200)] {
      (new_name, name) = (spelling.of("Botol", added), spelling.of("Botol", renamed))
      replies = [
        sri.post_call(Server.materials.add_family(new_name)),
        sri.post_call(Server.materials.add_grade(2, new_name, 5)),
        sri.post_call(Server.materials.rename_family(1, Edit.of("Paper", name))),
        sri.post_call(Server.materials.update_grade(1, Edit.of(foil, GradeDetails {
          ..foil,
          name,
        }))),
      ]
      expect replies.map(it => Int(it.status())) == [status; 4]
    }
  })
}

test "a buyer has one row of their own, however their name is spelled" (spelling: Spelling)
    with scenarios {
  set_time_limit(2m)
  play(() => {
    sri = signed_in("sri")
    sri.send(Server.materials.add_usual(:english))
    buyers: List<Name> = ["Pak Joko", spelling.of("Pak", "Joko"), spelling.of("Pak", "Jono")]
    for buyer in buyers {
      sell(sri, bundle(sri, [hand_in(sri, [(cardboard, 1)])], buyer), [(cardboard, 1)])
    }

    expect sri.send(Server.results.over(:all_time)).buyers.map(it => it.load_count) == [2, 1]
  })
}

test "the list of loads and the overview agree on which names are one buyer" (
  spellings: [Spelling; 4],
) with scenarios, test_tabs {
  set_time_limit(3m)
  play(() => {
    sri = signed_in("sri")
    sri.send(Server.materials.add_usual(:english))
    for i, (first, second) in [("Joko", "Jono"), ("Joko", "Joko")] {
      sheet = hand_in(sri, [(cardboard, 1), (iron, 1)])
      id = bundle(sri, [sheet], spellings[2 * i].of("Pak", first))
      sell(sri, id, [(cardboard, 1)], families: [paper])
      buyer = spellings[2 * i + 1].of("Pak", second)
      add_sale(sri, id, buyer, "2027-03-01", [metal], [(iron, 1)])
    }

    counts = sri.send(Server.results.over(:all_time)).buyers.map(it => it.load_count)
    expect counts == [2, 1]
    tab = sri.open_tab("/loads")
    tab.click("Filter by buyer")
    expect tab.count(role(:menuitemcheckbox)) == counts.size
    for count in counts {
      choice = css("[role=menuitemcheckbox]", showing: "({count})")
      tab.click(choice)
      expect tab.count(css("tbody a")) == count
      tab.click(choice)
    }
  })
}

// Returns Sri. Loads 1 to 4 are Pak Joko's, and loads 4 and 5 are Tini's.
fn with_sloppy_buyers() -> TestClient {
  sri = signed_in("sri")
  sri.send(Server.materials.add_usual(:english))
  buyers: List<Name> = ["Pak Joko", "pak joko", "Pak Joko ", "Tini"]
  for buyer in buyers {
    id = bundle(sri, [hand_in(sri, [(cardboard, 1), (iron, 1)])], buyer)
    sell(sri, id, [(cardboard, 1)], families: [paper])
  }

  add_sale(sri, 4, "PAK JOKO", "2027-03-01", [metal], [(iron, 1)])
  _ = bundle(sri, [hand_in(sri, [(cardboard, 1)])], "tini")
  sri
}

test "the list of loads has one choice for a buyer, and each row keeps its own spelling"
    with scenarios, test_tabs {
  play(() => {
    tab = with_sloppy_buyers().open_tab("/loads")
    tab.click("Filter by buyer")
    expect tab.texts(role(:menuitemcheckbox)) == ["Pak Joko (4)", "Tini (2)"]
    tab.click("Pak Joko (4)")
    expect tab.texts(css("tbody a")) == ["Load 4", "Load 3", "Load 2", "Load 1"]
    tab.click("Tini (2)")
    expect tab.texts(css("tbody td.wrap"))
      == ["tini", "Tini, PAK JOKO", "Pak Joko", "pak joko", "Pak Joko"]
    tab.click("Pak Joko (4)")
    expect tab.texts(css("tbody a")) == ["Load 5", "Load 4"]
  })
}

test "the filter goes by the loads, and the overview by the sales that count"
    with scenarios, test_tabs {
  play(() => {
    (sri, ani) = with_load([(clear_bottles, 10), (cardboard, 10)], "Pak Joko")
    sell(sri, 1, [(clear_bottles, 10)], families: [plastic])
    add_sale(sri, 1, "Tini", "2027-02-28", [paper], [(cardboard, 10)])
    _ = bundle(sri, [hand_in(ani, [(clear_bottles, 10)])], "pak joko", on: "2027-02-27")
    sell(sri, 2, [(clear_bottles, 10)])
    expect in_filter(ani) == ["Pak Joko (2)", "Tini (1)"]
    expect in_overview(ani) == ["pak joko | 2 | Rp80,000", "Tini | 1 | Rp16,000"]

    reopen(sri, 1)
    expect in_filter(ani) == ["Pak Joko (2)", "Tini (1)"]
    expect in_overview(ani) == ["pak joko | 1 | Rp40,000"]

    cancel_sale(sri, 1, 1)
    expect in_filter(ani) == ["Pak Joko (2)"]
  })
}

fn in_filter(client: TestClient) -> List<Text> {
  tab = client.open_tab("/loads")
  tab.click("Filter by buyer")
  tab.texts(role(:menuitemcheckbox))
}

// Each buyer's name, count of loads and "Sold for".
fn in_overview(client: TestClient) -> List<Text> {
  rows(client.open_tab("/"), "tbody tr > :is(:nth-child(1), :nth-child(2), :nth-child(6))", 3)
}

test "a buyer stays ticked while their loads change" with scenarios, test_tabs {
  play(() => {
    sri = with_sloppy_buyers()
    tab = sri.open_tab("/loads")
    for label in ["Filter by buyer", "Tini (2)"] { tab.click(label) }
    edit_load(sri, 4, details("Pak Joko"))
    wait(15s)
    expect tab.texts(role(:menuitemcheckbox)) == ["Pak Joko (4)", "tini (1)"]
    expect tab.texts(css("tbody a")) == ["Load 5"]

    edit_load(sri, 5, details("Budi"))
    wait(15s)
    tab.click("Tini (0)")
    expect tab.texts(role(:menuitemcheckbox)) == ["Budi (1)", "Pak Joko (4)"]
    expect tab.count(css("tbody a")) == 5
  })
}

test "the filter finds a buyer whose name has a separator in it, or nothing that shows"
    with scenarios, test_tabs {
  play(() => {
    (sri, name) = (with_sloppy_buyers(), each("UD Maju, Jaya: 100%", "\u{200e}"))
    edit_load(sri, 1, details(Name(name)))
    tab = sri.open_tab("/loads")
    tab.click("Filter by buyer")
    tab.click(css("[role=menuitemcheckbox]", showing: "(1)"))
    expect tab.texts(css("tbody a")) == ["Load 1"]
  })
}

test "a buyer is suggested once, however their name has been spelled" with scenarios, test_tabs {
  play(() => {
    tab = with_sloppy_buyers().open_tab("/loads/1/sell")
    tab.type("Buyer", "jo")
    expect tab.texts(role(:option)) == ["Pak Joko"]
  })
}
