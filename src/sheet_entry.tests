import extra/data_table { Query }
import server/scenarios { anonymous, kill, start, wait }
import ./account { joined }
import ./helpers { cardboard, change_sheet, clear_bottles, new_group, sheet, sheet_form }
import ./main { play }

with scenarios

test "a sheet is handed in once, even if it's sent again after the server is killed" {
  play(() => {
    (_, ani, _) = new_group()
    same_call = ani.with_header("idempotency-key", "k1")
    handing_in = Server.sheet_entry.hand_in(sheet_form([(cardboard, 2.5), (clear_bottles, 0.001)]))
    id = same_call.send(handing_in)
    kill()
    start([])
    expect same_call.send(handing_in) == id
    expect ani.send(Server.sheets.list(Query {})).rows.map(it => it.grams) == [2_501]
  })
}

test "a sheet that makes no sense is refused with the reason" {
  play(() => {
    (_, ani, _) = new_group()
    for (form, reason) in [
      (sheet_form([]), "at least one grade"),
      (sheet_form([(cardboard, 0)]), "at least one grade"),
      (sheet_form([(cardboard, 1), (cardboard, 2)]), "a different grade"),
      (sheet_form([(99, 1)]), "from the price list"),
      (sheet_form([(cardboard, 1)], on: "2027-03-02"), "after today"),
      (sheet_form([(cardboard, 1)], on: "0027-03-01"), "Check its year"),
    ] {
      expect ani.send(Server.sheet_entry.hand_in(form)) fails e and e.message.contains(reason)
    }
  })
}

test "a new day begins at midnight in Papua" {
  play(() => {
    (_, ani, _) = new_group()
    wait(6h)
    expect helpers.hand_in(ani, [(cardboard, 1)], on: "2027-03-02") == 1
  })
}

test "nobody else can change or withdraw a sheet, and only a coordinator can see it" {
  play(() => {
    (sri, ani, budi) = new_group()
    id = helpers.hand_in(ani, [(cardboard, 2)])
    change = Edit.of(ani.send(Server.sheet_entry.saved_form(id)), sheet_form([(cardboard, 9)]))
    withdrawing = Server.sheet_entry.withdraw(Seen.of(sheet(sri, id)))
    expect sri.send(Server.sheet_entry.update(id, change)) fails e and e.kind is :forbidden
    expect sri.send(withdrawing) fails e and e.kind is :forbidden
    expect budi.send(Server.sheet_entry.update(id, change)) fails e and e.kind is :not_found
    expect budi.send(withdrawing) fails e and e.kind is :not_found
    expect sheet(budi, id) fails e and e.kind is :not_found
    expect budi.send(Server.sheets.list(Query {})).total == 0
    expect sheet(anonymous(), id) fails e and e.kind is :signed_out
    expect helpers.hand_in(joined("Wawan"), [(cardboard, 2)]) fails e and e.kind is :forbidden
  })
}

test "a screen that's behind can't overwrite or withdraw a sheet, and an id isn't used again" {
  play(() => {
    (_, ani, _) = new_group()
    id = helpers.hand_in(ani, [(cardboard, 2)])
    (old_form, old_sheet) = (ani.send(Server.sheet_entry.saved_form(id)), sheet(ani, id))
    change_sheet(ani, id, [(cardboard, 3)])
    overwriting = Server.sheet_entry.update(id, Edit.of(old_form, sheet_form([(cardboard, 9)])))
    expect ani.send(overwriting) fails e and e.code == "changed_elsewhere"
    expect ani.send(Server.sheet_entry.withdraw(Seen.of(old_sheet))) fails e
      and e.code == "changed_elsewhere"
    ani.send(Server.sheet_entry.withdraw(Seen.of(sheet(ani, id))))
    expect helpers.hand_in(ani, [(cardboard, 2)]) == id + 1
  })
}
