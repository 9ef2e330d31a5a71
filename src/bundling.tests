// These call the server directly, as anyone could.
import tasks
import server/scenarios
import ./helpers { accept, cardboard, details, hand_in, load, new_group, sheet, sheet_form }
import ./main { play }
import ./people { invited }
import ./sheet_entry

with scenarios

test "once a sheet is bundled, it can't be changed, withdrawn, sent back or bundled again" {
  play(() => {
    (sri, ani, _) = new_group()
    owner = if each(true, false) { ani } else { copy sri }
    id = hand_in(owner, [(cardboard, 2)])
    change = Edit.of(owner.send(Server.sheet_entry.saved_form(id)), sheet_form([(cardboard, 9)]))
    _ = helpers.bundle(sri, [id])
    seen = Seen.of(sheet(sri, id))
    is_bundled = "This sheet has been bundled into a load, so it can't be changed."
    expect owner.send(Server.sheet_entry.update(id, change)) fails e and e.message == is_bundled
    expect owner.send(Server.sheet_entry.withdraw(seen)) fails e and e.message == is_bundled

    is_taken = "Sheet 1 is already in load 1."
    expect sri.send(Server.checking.send_back(seen, "No.")) fails e and e.message == is_taken
    expect sri.send(Server.checking.accept(seen)) fails e and e.message == is_taken
    expect sri.send(Server.bundling.bundle(Seen.of([sheet(sri, id)]), details())) fails e
      and e.message == is_taken
  })
}

test "a load is refused as a whole if anything is wrong with it" {
  play(() => {
    (sri, ani, _) = new_group()
    accept(sri, hand_in(ani, [(cardboard, 2)]))
    (good, unchecked) = (sheet(sri, 1), sheet(sri, hand_in(ani, [(cardboard, 3)])))
    cases: List<(List<Sheet>, Str, Str)> = [
      ([], "2027-02-28", "at least one sheet"),
      ([good, unchecked], "2027-02-28", "Sheet 2 has to be accepted"),
      ([good, good], "2027-02-28", "only go in once"),
      ([Sheet { ..good, grams: 1 }], "2027-02-28", "changed since"),
      ([good], "2027-02-26", "collected after"),
      ([good], "2027-04-01", "30 days ahead"),
    ]
    for (chosen, on, reason) in cases {
      expect sri.send(Server.bundling.bundle(Seen.of(chosen), details(on: on))) fails e
        and e.message.contains(reason)
    }

    expect sri.send(Server.loads.list()).is_empty() and sheet(sri, 1) == good
  })
}

test "a load can't be moved to before its sheets" {
  play(() => {
    (sri, ani, _) = new_group()
    id = helpers.bundle(sri, [hand_in(ani, [(cardboard, 2)], on: "2027-02-28")])
    expect sri.send(
      Server.bundling.update(id, Edit.of(details(), details(on: "2027-02-27")))
    ) fails e and e.message == "Sheet 1 was collected after this load's date."
  })
}

test "a sheet can't be added to a load that left before it was collected" {
  play(() => {
    (sri, ani, _) = new_group()
    id = helpers.bundle(sri, [hand_in(ani, [(cardboard, 2)])], on: "2027-02-28")
    accept(sri, hand_in(ani, [(cardboard, 3)], on: "2027-03-01"))
    expect sri.send(Server.bundling.add_sheets(id, Seen.of([sheet(sri, 2)]))) fails e
      and e.message == "Sheet 2 was collected after this load's date."
  })
}

test "two coordinators bundle a sheet while its volunteer changes it, and just one of them succeeds" {
  play(() => {
    ((sri, ani, _), (dewi, _)) = (new_group(), invited("Dewi", :coordinator))
    id = hand_in(ani, [(cardboard, 2)])
    accept(sri, id)
    bundling_it = Server.bundling.bundle(Seen.of([sheet(sri, id)]), details())
    change = Edit.of(ani.send(Server.sheet_entry.saved_form(id)), sheet_form([(cardboard, 9)]))
    replies = simulate(only: [], () => tasks.map_index(3, i => match i {
      0 => ani.post_call(Server.sheet_entry.update(id, change))
      1 => sri.post_call(bundling_it)
      else => dewi.post_call(bundling_it)
    }))

    expect replies.count(reply => reply.status() == 200) == 1
    expected: List<Int> = if replies[0].status() == 200 { [] } else { [2_000] }
    expect sri.send(Server.loads.list()).map(it => it.grams) == expected
  })
}

test "a volunteer sees a load's totals and their own sheets in it, but can't change it" {
  play(() => {
    (sri, ani, budi) = new_group()
    id = helpers.bundle(sri, [hand_in(ani, [(cardboard, 2)]), hand_in(budi, [(cardboard, 3)])])
    seen = load(budi, id)
    expect seen.collected.map(it => it.grams) == [5_000]
    expect seen.sheet_count == 2 and seen.sheets.map(it => it.id) == [2]
    for reply in [
      budi.post_call(Server.bundling.ready()),
      budi.post_call(Server.bundling.bundle(Seen.of(seen.sheets), details())),
      budi.post_call(Server.bundling.add_sheets(id, Seen.of(seen.sheets))),
      budi.post_call(Server.bundling.take_out(Seen.of(seen.sheets[0]))),
      budi.post_call(Server.bundling.update(id, Edit.of(details(), details("Budi")))),
      budi.post_call(Server.bundling.unbundle(Seen.of(seen))),
    ] {
      expect reply.status() == 403
    }
  })
}
