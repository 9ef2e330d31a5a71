import server/access_test { Customer }
import server/scenarios { anonymous }
import server/two_worlds
import ./account { joined, signed_in }
import ./helpers { bundle, cardboard, hand_in, new_group }
import ./main { play }
import ./people { invited }
import ./sheet_entry
import ./materials
import ./weighing
import ./checking

// This fails if a volunteer can see or change what's another's, or use what's only for
// coordinators. It finds each export by itself.
test "each route keeps users apart" with scenarios {
  set_time_limit(5m)
  access_test.run(play_with_prices, set_up_users, [
    :shared("/_calls/account/join"),
    :shared("/_calls/reset/*"),
    :shared("/_calls/loads/*"),
    :shared("/_calls/places/in_load"),
    :shared("/_calls/results/over"),
    :shared("/_calls/results/unsold"),
    :shared("/_calls/materials/list"),
  ])
}

// This plays a scene twice, changing only a secret, and fails if any route then sends an outsider
// something different.
test "only a coordinator can tell what a member's email address is" with scenarios {
  set_time_limit(5m)
  two_worlds.run(play, worlds => {
    (sri, _, budi) = new_group()
    _ = worlds.secretly_either(
      owner: sri,
      outsiders: [budi, anonymous()],
      () => sri.post_call(Server.people.invite("Citra", "citra@example.com", :volunteer)),
      () => sri.post_call(Server.people.invite("Citra", "cinta@example.com", :volunteer)),
    )
    _ = hand_in(budi, [(cardboard, 1)])
    _ = budi.post_call(Server.weighing.save(1, 1, helpers.empty_form()))
    _ = budi.post_call(Server.weighing.add_sale(1, helpers.blank_sale(), helpers.empty_form()))
  })
}

test "another volunteer can't tell what's on a sheet" with scenarios {
  set_time_limit(5m)
  two_worlds.run(play, worlds => {
    (_, ani, budi) = new_group()
    _ = worlds.secretly_either(
      owner: ani,
      outsiders: [budi, anonymous()],
      () => ani.post_call(
        Server.sheet_entry.hand_in(helpers.sheet_form([(cardboard, 2)], place: "RT 01"))
      ),
      () => ani.post_call(
        Server.sheet_entry.hand_in(helpers.sheet_form([(cardboard, 7)], place: "RT 05"))
      ),
    )
  })
}

// These list what a role may use after `except`, so that a route that's added later is refused too.
const not_for_newcomers = """
  /_calls/* except /_calls/account/* /_calls/reset/* /_calls/session /_calls/sign_out
  """

const not_for_volunteers = """
  {not_for_newcomers} /_calls/materials/list /_calls/sheet_entry/* /_calls/sheets/*
  /_calls/to_do/mine /_calls/results/over /_calls/loads/list /_calls/loads/one
  /_calls/loads/history /_calls/loads/buyers /_calls/results/unsold /_calls/places/in_load
  """

fn play_with_prices(scene: fn()) {
  play(() => {
    signed_in("sri").send(Server.materials.add_usual(:english))
    scene()
  })
}

// This is called for each of two volunteers, on one server.
fn set_up_users(name: Str) -> Customer {
  (sri, newcomer) = (signed_in("sri"), joined("new-{name}"))
  ((volunteer, _), (signed_out, _)) = (invited(name), invited("old-{name}"))
  expect signed_out.post("/_calls/sign_out", "").status() == 204
  (leaver, leaver_id) = invited("left-{name}", :coordinator)
  first = helpers.sheet(sri, hand_in(volunteer, [(cardboard, 2)], place: name))
  sri.send(Server.checking.send_back(calls.Seen.of(first), "Weigh it again, {name}."))
  _ = bundle(sri, [hand_in(volunteer, [(cardboard, 3)], place: name)])
  Customer {
    people: [copy volunteer],
    staff: [copy sri],
    staff_only: [
      "/_calls/people/*",
      "/_calls/bundling/*",
      "/_calls/weighing/*",
      "/_calls/checking/*",
      "/_calls/materials/* except /_calls/materials/list",
    ],
    refused: [
      (signed_out, "/_calls/account/me"),
      (newcomer, not_for_newcomers),
      (volunteer, not_for_volunteers),
    ],
    leavers: [(leaver, sri.new_call(Server.people.set_disabled(leaver_id, true)))],
  }
}
