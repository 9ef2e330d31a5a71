import calls { Seen }
import test_tabs
import server/scenarios
import ./account { joined }
import ./checking
import ./helpers { accept, bundle, cardboard, hand_in, new_group, rows, sell, sheet }
import ./main { play }

test "each person is shown just what's waiting for them" with scenarios, test_tabs {
  play(() => {
    ((sri, ani, budi), _) = (new_group(), joined("Wawan"))
    wrong = sheet(sri, hand_in(ani, [(cardboard, 100)]))
    sri.send(Server.checking.send_back(Seen.of(wrong), "Was it 10 kg?"))
    _ = (hand_in(ani, [(cardboard, 1)]), hand_in(budi, [(cardboard, 2)]))
    accept(sri, hand_in(budi, [(cardboard, 4)]))
    sell(sri, bundle(sri, [hand_in(budi, [(cardboard, 8)])]), [(cardboard, 8)])
    _ = bundle(sri, [hand_in(budi, [(cardboard, 16)])])

    tasks = ".to-do strong, .to-do small"
    expect rows(sri.open_tab("/"), tasks, 2) == [
      "Check 2 sheets | 3 kg",
      "Bundle 1 sheet | 4 kg",
      "Enter the buyer's weights | Load 2 · Pak Joko",
      "1 person is waiting | Wawan",
    ]
    expect rows(ani.open_tab("/"), tasks, 2) == ["Sheet 1 was sent back | Was it 10 kg?"]
    expect rows(budi.open_tab("/"), tasks, 2).is_empty()
  })
}
