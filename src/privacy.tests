// Each scene is played twice, with different sheets, and fails if Budi is sent anything different.
// He has sheets of his own beside them, so that a leak through an order or a count would show too.
import extra/data_table { Query }
import server/scenarios { Reply, TestClient, anonymous }
import server/two_worlds
import ../share/sales { Sale }
import ../share/values { Note, Place, Reason, Thousandths }
import ./bundling
import ./checking
import ./helpers {
  accept, bundle, cardboard, day, details, hand_in, mixed_paper, new_group, sell, sheet, sheet_form,
}
import ./loads { Load }
import ./main { play }
import ./materials
import ./people { invited }
import ./places
import ./weighing

with scenarios

fn hand_in_with(
  volunteer: TestClient,
  weights: [(Int, Thousandths)],
  place: Place,
  on: Str,
  note: Note,
) -> Reply {
  form = SheetForm { ..sheet_form(weights, place, on), note }
  reply = volunteer.post_call(Server.sheet_entry.hand_in(form))
  expect reply.status() == 200
  reply
}

fn send_back(coordinator: TestClient, id: Int, reason: Reason) -> Reply {
  coordinator.post_call(Server.checking.send_back(Seen.of(sheet(coordinator, id)), reason))
}

// Searches for what's on the first world's sheets, and makes the calls that two_worlds can't make
// up.
fn pry(budi: TestClient) {
  for search in ["Ani", "RT 01", "Damp"] {
    _ = budi.post_call(Server.sheets.list(Query { search }))
  }

  for filter in ["stage:sent_back", "stage:accepted", "stage:bundled"] {
    _ = budi.post_call(Server.sheets.list(Query { filter }))
  }

  guess = Sheet { ..sheet(budi, 1), id: 3 }
  some_sale = Sale { number: 2, buyer: "Tini", sold_on: day("2027-02-28"), lines: [] }
  some_load = Load {
    id: 1,
    details: details(),
    buyers: [],
    collected: [],
    sheet_count: 0,
    sheets: [guess],
    stage: :weighed,
    sales: [],
    unsold: [],
    may_manage: true,
  }

  for reply in [
    budi.post_call(Server.bundling.bundle(Seen.of([guess]), details())),
    budi.post_call(Server.bundling.take_out(Seen.of(guess))),
    budi.post_call(Server.bundling.unbundle(Seen.of(some_load))),
    budi.post_call(Server.materials.rename_family(1, Edit.of("Plastic", "Glass"))),
    budi.post_call(Server.weighing.save(1, 1, helpers.empty_form())),
    budi.post_call(Server.weighing.add_sale(1, helpers.blank_sale(), helpers.empty_form())),
    budi.post_call(Server.weighing.cancel_sale(1, Seen.of(some_sale))),
    budi.post_call(Server.weighing.reopen(Seen.of(some_load))),
  ] {
    expect reply.status() == 403
  }
}

test "another volunteer can't tell whose sheet was sent back, why, or what was on it" {
  set_time_limit(10m)
  two_worlds.run(play, worlds => {
    ((sri, ani, budi), (citra, _)) = (new_group(), invited("Citra"))
    _ = send_back(sri, hand_in(budi, [(cardboard, 4)], place: "RT 03"), "Check the scale.")
    _ = worlds.secretly_either(
      owner: sri,
      outsiders: [budi, anonymous()],
      () => {
        for _ in 0..2 {
          _ = hand_in_with(ani, [(cardboard, 2)], "RT 01", "2027-02-20", "Damp")
        }

        _ = send_back(sri, 2, "It's too light.")
        send_back(sri, 3, "It's too light.")
      },
      () => {
        for _ in 0..2 {
          _ = hand_in_with(citra, [(mixed_paper, 7)], "RT 05", "2027-02-28", "Tied up")
        }

        accept(sri, 2)
        send_back(sri, 3, "That was last week's.")
      },
    )
    pry(budi)
  })
}

// Sheets 1, 3 and 4 go in a load that's weighed, and 2, 5 and 6 in one that stays open. Each load's
// total is the same in both worlds, since that's no secret.
test "another volunteer can't tell who handed in a bundled sheet, or its place, date, note or share" {
  set_time_limit(10m)
  two_worlds.run(play, worlds => {
    ((sri, ani, budi), (citra, _)) = (new_group(), invited("Citra"))
    for _ in 0..2 { _ = hand_in(budi, [(cardboard, 4)], place: "RT 03") }
    _ = worlds.secretly_either(
      owner: sri,
      outsiders: [budi, anonymous()],
      () => twice(() => {
        _ = hand_in_with(ani, [(cardboard, 2)], "RT 01", "2027-02-20", "Damp")
        hand_in_with(ani, [(cardboard, 8)], "RT 01", "2027-02-20", "Damp")
      }),
      () => twice(() => {
        _ = hand_in_with(citra, [(cardboard, 5)], "RT 05", "2027-02-28", "Tied up")
        hand_in_with(sri, [(cardboard, 5)], "RT 06", "2027-02-26", "")
      }),
    )
    sell(sri, bundle(sri, [1, 3, 4]), [(cardboard, 11), (mixed_paper, 2)])
    _ = bundle(sri, [2, 5, 6])
    for id in [1, 2] {
      expect budi.send(Server.loads.one(id)).sheets.map(it => it.id) == [id]
      expect budi.send(Server.places.in_load(id)).rows.map(it => (it.source, it.figures.grams))
        == [(:place("RT 03"), 4_000), (:other_volunteers, 10_000)]
    }

    pry(budi)
  })
}

fn twice(step: fn() -> Reply) -> Reply {
  _ = step()
  step()
}
