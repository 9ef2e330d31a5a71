// Two names that a reader would take for one are one name, wherever names are compared.
import calls { Edit }
import server/scenarios
import ../share/values { Name }
import ./account { signed_in }
import ./helpers { bundle, cardboard, hand_in, weigh }
import ./main { play }
import ./materials { GradeDetails }
import ./results

// What a keyboard or a paste from a chat can leave around a word.
table Gap        | text: Str {
  space          | " "
  nothing        | ""
  two_spaces     | "  "
  tab            | "\t"
  no_break_space | "\u{a0}"
  zero_width     | " \u{200b}"
  direction_mark | "\u{200e}"
  soft_hyphen    | "\u{ad} "
}

data Spelling { gaps: [Gap; 3], is_shouted: Bool }

fn Spelling.of(self, first: Str, second: Str) -> Name {
  text: Text = "{@gaps[0].text}{first}{@gaps[1].text}{second}{@gaps[2].text}"
  Name.of(if @is_shouted { text.upper_ascii() } else { text }) else panic("it's short")
}

test "a family or a grade can take any name but another's, however that's spelled" (
  spelling: Spelling,
) with scenarios {
  set_time_limit(2m)
  play(() => {
    sri = signed_in("sri")
    for name in ["Paper", "Botol PET"] { sri.send(Server.materials.add_family(name)) }
    for name in ["Foil", "Botol PET"] { sri.send(Server.materials.add_grade(1, name, 5)) }

    foil = GradeDetails { name: "Foil", price: 5, is_retired: false }
    for (added, renamed, status) in [("PET", "PET", 400), ("PE", "PP", 200)] {
      (new_name, name) = (spelling.of("Botol", added), spelling.of("Botol", renamed))
      replies = [
        sri.post_call(Server.materials.add_family(new_name)),
        sri.post_call(Server.materials.add_grade(2, new_name, 5)),
        sri.post_call(Server.materials.rename_family(1, Edit.of("Paper", name))),
        sri.post_call(Server.materials.update_grade(1, Edit.of(foil, GradeDetails {
          ..foil,
          name,
        }))),
      ]
      expect replies.map(it => Int(it.status())) == [status; 4]
    }
  })
}

test "a buyer has one row of their own, however their name is spelled" (spelling: Spelling)
    with scenarios {
  set_time_limit(2m)
  play(() => {
    sri = signed_in("sri")
    sri.send(Server.materials.add_usual(:english))
    buyers: List<Name> = ["Pak Joko", spelling.of("Pak", "Joko"), spelling.of("Pak", "Jono")]
    for buyer in buyers {
      weigh(sri, bundle(sri, [hand_in(sri, [(cardboard, 1)])], buyer), [(cardboard, 1)])
    }

    expect sri.send(Server.results.over(:all_time)).buyers.map(it => it.load_count) == [2, 1]
  })
}
