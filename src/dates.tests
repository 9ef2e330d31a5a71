// A load can't be weighed before it's sent.
import test_tabs { css }
import server/scenarios { TestClient, move_clock }
import ./helpers { bundle, cardboard, details, edit_load, hand_in, load, new_group, reopen, weigh }
import ./loads { Details }
import ./main { play }
import ./results

with scenarios, test_tabs

const not_sent = "This load is dated after today, so it can't have been weighed. Check its date."
const is_weighed = "This load has the buyer's weights, so it can't be dated after today."

// Returns Sri. Load 1 is open, and has 10 kg of cardboard.
fn with_load_dated(on: Str) -> TestClient {
  (sri, ani, _) = new_group()
  _ = bundle(sri, [hand_in(ani, [(cardboard, 10)])], on: on)
  sri
}

fn counted_loads(client: TestClient) -> Int {
  client.send(Server.results.over(:last_90_days)).loads.size
}

test "a load that's dated tomorrow isn't weighed, and a weighed one isn't dated tomorrow" {
  play(() => {
    sri = with_load_dated("2027-03-02")
    tab = sri.open_tab("/loads/1/weigh")
    tab.type("Buyer's weight for Cardboard", "9")
    tab.click("Save")
    expect counted_loads(sri) == 0
    expect tab.is_visible(not_sent)

    edit_load(sri, 1, details(on: "2027-03-01"))
    tab.click("Save")
    expect counted_loads(sri) == 1

    for label in ["More", "Edit the details"] { tab.click(label) }
    tab.type("Sent on", "2027-03-02")
    tab.click("Save")
    expect tab.is_visible(is_weighed)
    expect load(sri, 1).details == details(on: "2027-03-01")
    expect tab.texts(css("#history p")) == ["Koordinator entered the buyer's weights"]
  })
}
