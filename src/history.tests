// What a load's history shows of the changes to it.
import test_tabs { css }
import server/scenarios { TestClient, wait }
import ./helpers { bundle, cardboard, details, edit_load, hand_in, new_group, reopen, weigh }
import ./loads { Details }
import ./main { play }
import ./people { invited }

with scenarios, test_tabs

// Returns the coordinators Sri and Dewi, and Ani. Load 1 is open, and has 10 kg of cardboard.
fn with_open_load() -> (TestClient, TestClient, TestClient) {
  (sri, ani, _) = new_group()
  _ = bundle(sri, [hand_in(ani, [(cardboard, 10)])], buyer: "Tini")
  (sri, invited("Dewi", :coordinator).0, ani)
}

test "a volunteer sees who changed a weighed load's buyer and date, reopened it and closed it" {
  play(() => {
    (sri, dewi, ani) = with_open_load()
    edit_load(sri, 1, details("Joko"))
    weigh(sri, 1, [(cardboard, 9)])
    wait(1h)
    edit_load(dewi, 1, details("Budi"))
    edit_load(dewi, 1, Details { ..details("Budi"), note: "By truck" })
    edit_load(dewi, 1, details("Budi", on: "2027-02-27"))
    wait(1h)
    reopen(dewi, 1)
    wait(1h)
    for _ in 0..2 { weigh(sri, 1, []) }

    tab = ani.open_tab("/loads/1")
    expect tab.texts(css("#history p")) == [
      "Koordinator entered the buyer's weights",
      "Dewi changed the buyer from Joko to Budi",
      "Dewi changed the date from Feb 28, 2027 to Feb 27, 2027",
      "Dewi reopened the load",
      "Koordinator saved the buyer's weights and closed the load again",
    ]
    expect tab.texts(css("#history small"))
      == ["9:00 AM", "10:00 AM", "10:00 AM", "11:00 AM", "12:00 PM"].map(it => "Mar 1, 2027, {it}")
  })
}
