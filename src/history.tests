// What a load's history shows of the changes to it.
import calls { Edit, Seen }
import tasks
import test_tabs { css }
import server/scenarios { kill, move_clock, start, wait }
import ./bundling
import ./helpers {
  cardboard, close, correct, details, edit_load, history, invite_dewi, load, reopen, sell,
  with_load,
}
import ./loads { Details }
import ./main { play }
import ./state { Change }
import ./weighing

with scenarios, test_tabs

test "a volunteer sees who changed a weighed load's buyer and date, reopened it and closed it" {
  play(() => {
    (sri, ani) = with_load([(cardboard, 10)], "Tini")
    dewi = invite_dewi()
    edit_load(sri, 1, details("Joko"))
    sell(sri, 1, [(cardboard, 9)])
    wait(1h)
    edit_load(dewi, 1, details("Budi"))
    edit_load(dewi, 1, Details { ..details("Budi"), note: "By truck" })
    edit_load(dewi, 1, details("Budi", on: "2027-02-27"))
    wait(1h)
    reopen(dewi, 1)
    wait(1h)
    close(sri, 1)
    correct(sri, 1, [])

    tab = ani.open_tab("/loads/1")
    expect tab.texts(css("#history p")) == [
      "Koordinator entered the buyer's weights",
      "Dewi changed the buyer from Joko to Budi",
      "Dewi changed the date from Feb 28, 2027 to Feb 27, 2027",
      "Dewi reopened the load",
      "Koordinator saved the buyer's weights and closed the load again",
    ]
    expect tab.texts(css("#history small"))
      == ["9:00 AM", "10:00 AM", "10:00 AM", "11:00 AM", "12:00 PM"].map(it => "Mar 1, 2027, {it}")
  })
}

test "a reopened load's changes are recorded too, in order even if the clock goes back" {
  play(() => {
    (sri, ani) = with_load([(cardboard, 10)], "Tini")
    dewi = invite_dewi()
    reopen(dewi, 1)
    sell(sri, 1, [(cardboard, 9)])
    move_clock(0s - 10m)
    for _ in 0..2 { reopen(dewi, 1) }
    edit_load(sri, 1, details("Budi", on: "2027-03-01"))
    kill()
    start([])
    expect ani.open_tab("/loads/1").texts(css("#history p")) == [
      "Koordinator entered the buyer's weights",
      "Dewi reopened the load",
      "Koordinator changed the buyer from Tini to Budi",
      "Koordinator changed the date from Feb 28, 2027 to Mar 1, 2027",
    ]
  })
}

test "two coordinators change a load at once, and its history has just what was done" {
  play(() => {
    (sri, ani) = with_load([(cardboard, 10)], "Tini")
    dewi = invite_dewi()
    sell(sri, 1, [(cardboard, 9)])
    reopening = Server.weighing.reopen(Seen.of(load(sri, 1)))
    to_joko = Server.bundling.update(1, Edit.of(details("Tini"), details("Joko")))
    to_budi = Server.bundling.update(1, Edit.of(details("Tini"), details("Budi")))
    replies = simulate(only: [], () => tasks.map_index(3, i => match i {
      0 => sri.post_call(to_joko)
      1 => dewi.post_call(to_budi)
      else => dewi.post_call(reopening)
    }))

    is_done = replies.map(reply => reply.status() == 200)
    expect is_done[0] != is_done[1]
    var expected = List<(Text, Change)>()
    if is_done[2] { expected.push(("Dewi", :reopened)) }
    expected.push(
      if is_done[0] {
        ("Koordinator", :buyer("Tini", "Joko"))
      } else {
        ("Dewi", :buyer("Tini", "Budi"))
      }
    )
    expect history(ani, 1)[1..].map(it => (it.made_by, it.change)) == expected
  })
}
