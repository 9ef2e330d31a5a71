import test_tabs { open_tab }
import server/scenarios
import ./account { join_by_form, signed_in }
import ./main { play }

test "a newcomer sees the price list only once they're let in" with scenarios, test_tabs {
  play(() => {
    tab = open_tab("/materials", browser: "phone")
    join_by_form(tab, "Wawan")
    expect tab.is_visible("You've joined. Now ask a coordinator to let you in.")
    signed_in("sri").open_tab("/people").click("Let Wawan in")
    expect test_tabs.becomes_true(30s, () => tab.is_visible("There are no materials yet."))
  })
}
