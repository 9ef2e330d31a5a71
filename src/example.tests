// The example in README.md, step by step.
import test_tabs { in_row, open_tab, role }
import server/scenarios
import ./account { sign_in_by_form }
import ./helpers { ends, tally }
import ./main { play }

test "the README's sheet, load and sale give the report that it shows" with scenarios, test_tabs {
  play(() => {
    tab = open_tab("/")
    sign_in_by_form(tab, "sri", "a-password")
    tab.click("Start with the usual price list")

    tab.click("Hand in a sheet")
    tab.type("Clear bottles", "50")
    tab.type("Mixed plastic", "20")
    for label in ["Hand in", "Accept Sheet 1"] { tab.click(label) }

    for label in ["Loads", "Bundle a load"] { tab.click(label) }
    tab.type("Buyer", "Joko")
    tab.click(in_row("Sheet 1", role(:checkbox)))
    tab.click("Bundle")

    tab.click("Enter the buyer's weights")
    tab.type("Buyer's weight for Clear bottles", "42")
    tab.type("Buyer's weight for Mixed plastic", "26")
    tab.click("Save")

    expect ends(tab) == [
      "Sold in grade | 62 kg | 88.6% of 70 kg",
      "Downgraded | 6 kg | 8.6% (−Rp15,000)",
      "Lost | 2 kg | 2.9% (−Rp8,000)",
    ]
    expect tally(tab) == [
      "Worth by our weights | Rp230,000",
      "Downgrading | −Rp15,000",
      "Lost weight | −Rp8,000",
      "Sold for | Rp207,000",
    ]
  })
}
