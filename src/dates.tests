// A load can't be weighed before it's sent.
import test_tabs { css }
import server/scenarios { TestClient, move_clock }
import ./helpers { cardboard, close, correct, details, edit_load, load, reopen, sell, with_load }
import ./loads { Details }
import ./main { play }
import ./results

with scenarios, test_tabs

const not_sent = "This load is dated after today, so it can't have been weighed. Check its date."
const is_weighed = "This load has the buyer's weights, so it can't be dated after today."

fn counted_loads(client: TestClient) -> Int {
  client.send(Server.results.over(:last_90_days)).loads.size
}

test "a load that's dated tomorrow isn't weighed, and a weighed one isn't dated tomorrow" {
  play(() => {
    (sri, _) = with_load([(cardboard, 10)], on: "2027-03-02")
    tab = sri.open_tab("/loads/1/weigh")
    tab.type("Buyer's weight for Cardboard", "9")
    tab.click("Save")
    expect counted_loads(sri) == 0
    expect tab.is_visible(not_sent)

    tab.type("Sold on", "2027-03-01")
    tab.click("Save")
    expect counted_loads(sri) == 1

    for label in ["More", "Edit the details"] { tab.click(label) }
    tab.type("Sent on", "2027-03-02")
    tab.click("Save")
    expect tab.is_visible(is_weighed)
    expect load(sri, 1).details == details(on: "2027-03-01")
    expect tab.texts(css("#history p")) == ["Koordinator entered the buyer's weights"]
  })
}

test "a load can be weighed from midnight in Papua" {
  play(() => {
    (sri, _) = with_load([(cardboard, 10)], on: "2027-03-02")
    move_clock(5h + 58m)
    expect sell(sri, 1, [(cardboard, 9)]) fails e and e.message == not_sent
    move_clock(2m)
    sell(sri, 1, [(cardboard, 9)])
  })
}

test "a reopened load can be dated ahead, but not closed again until then" {
  play(() => {
    (sri, _) = with_load([(cardboard, 10)], on: "2027-03-01")
    sell(sri, 1, [(cardboard, 9)])
    reopen(sri, 1)
    edit_load(sri, 1, details(on: "2027-03-02"))
    expect close(sri, 1) fails e and e.message == not_sent
  })
}

test "a load that's already weighed and dated ahead goes on counting, and can be mended" {
  play(() => {
    (sri, _) = with_load([(cardboard, 10)], on: "2027-03-01")
    sell(sri, 1, [(cardboard, 9)])
    move_clock(0h - 48h)  // It's now February 27.
    edit_load(sri, 1, Details { ..details("Budi", on: "2027-03-01"), note: "By truck" })
    expect counted_loads(sri) == 1
    expect correct(sri, 1, [(cardboard, 8)]) fails e and e.message == not_sent
    expect edit_load(sri, 1, details(on: "2027-02-28")) fails e and e.message == is_weighed
    edit_load(sri, 1, details(on: "2027-02-27"))
    correct(sri, 1, [(cardboard, 8)])
  })
}
