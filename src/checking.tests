import test_tabs { css }
import server/scenarios
import ./helpers { cardboard, change_sheet, hand_in, new_group, sheet, tally }
import ./main { play }
import ./to_do

with scenarios

test "a coordinator accepts one sheet, and sends another back to be put right" with test_tabs {
  play(() => {
    (sri, ani, budi) = new_group()
    _ = (hand_in(ani, [(cardboard, 2)]), hand_in(budi, [(cardboard, 300)]))
    office = sri.open_tab("/sheets")
    expect tally(office)
      == ["Cardboard | 2 kg", "Total | 2 kg", "Cardboard | 300 kg", "Total | 300 kg"]
    office.click("Accept Sheet 1")
    office.click("Send back Sheet 2")
    office.type("What should they look at?", "Was it 30 kg?")
    office.click("Send it back")
    expect office.texts(css("tbody .badge")) == ["Sent back", "Accepted"]
      and tally(office).is_empty()
    expect ani.open_tab("/sheets/1").is_visible("Accepted by Koordinator")

    phone = budi.open_tab("/sheets/2")
    expect phone.is_visible("Koordinator wrote: Was it 30 kg?")
      and not phone.is_visible("Accept Sheet 2")
    phone.click("Change")
    phone.type("Cardboard", each("30", "300"))
    phone.click("Hand in again")
    expect sri.send(Server.to_do.mine()).to_check.map(it => it.id) == [2]
  })
}

test "a sheet that changed behind a coordinator's back isn't accepted unread" with test_tabs {
  play(() => {
    (sri, ani, _) = new_group()
    id = hand_in(ani, [(cardboard, 2)])
    (tab, as_it_was) = (sri.open_tab("/sheets"), sheet(sri, id))
    tab.hide()
    change_sheet(ani, id, [(cardboard, 200)])
    expect sri.send(Server.checking.accept(Seen.of(as_it_was))) fails e
      and e.code == "changed_elsewhere"
    tab.show()
    tab.click("Accept Sheet 1")
    expect tab.has_text(css("body"), "has changed since") and sheet(ani, id).stage is :handed_in
    tab.click("Accept Sheet 1")
    expect sheet(ani, id).stage is :accepted
  })
}

test "changing a sheet takes away its acceptance, but saving it as it was doesn't" {
  play(() => {
    (sri, ani, _) = new_group()
    id = hand_in(ani, [(cardboard, 2)])
    helpers.accept(sri, id)
    change_sheet(ani, id, [(cardboard, 2)])
    expect sheet(ani, id).stage is :accepted
    change_sheet(ani, id, [(cardboard, 3)])
    expect sheet(ani, id).stage is :handed_in and sheet(ani, id).checked_by is none
  })
}

test "a volunteer can't accept a sheet or send it back" {
  play(() => {
    (_, ani, _) = new_group()
    seen = Seen.of(sheet(ani, hand_in(ani, [(cardboard, 2)])))
    expect ani.send(Server.checking.accept(seen)) fails e and e.kind is :forbidden
    expect ani.send(Server.checking.send_back(seen, "No.")) fails e and e.kind is :forbidden
    expect ani.send(Server.to_do.mine()).to_check.is_empty()
  })
}
