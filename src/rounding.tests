// The "Sold for" amounts that are shown add up to their total.
import test_tabs { BrowserTab, css }
import server/scenarios { TestClient }
import ../share/values { Price, Thousandths }
import ./helpers {
  add_sale, bundle, clear_bottles, colored_bottles, glass, glass_bottles, hand_in, iron, metal,
  mixed_paper, mixed_plastic, new_group, paid, paper, plastic, rows, sell, tally, with_load,
}
import ./main { play }

with scenarios, test_tabs

const broken_glass = 12  // Rp200

// Returns Ani. Joko has taken load 1's paper and Tini its glass, and its iron is unsold.
fn with_sales_of(weight: Thousandths, glass_grade: Int, price: Price) -> TestClient {
  (sri, ani) = with_load([(mixed_paper, weight), (glass_grade, weight), (iron, 2)], "Joko")
  sell(sri, 1, [(mixed_paper, weight)], families: [paper])
  add_sale(sri, 1, "Tini", "2027-03-01", [glass], [(glass_grade, weight)], prices: [price])
  ani
}

// The line that comes right after the last sale, if there is one.
fn after_sales(tab: BrowserTab) -> List<Text> {
  rows(tab, "section[id^=sale] + .tally > div > *", 2)
}

fn buyers(tab: BrowserTab) -> List<Text> {
  rows(tab, "tbody :is(tr > :first-child, tr > :nth-child(6))", 2)
}

test "a line for rounding follows the sales and the buyers, just if they don't add up" {
  play(() => {
    (grams, glass_grade, price, amounts, rounding) = each(
      (1_255, glass_bottles, 500, ["Rp1,506", "Rp879", "Rp628"], "−Rp1"),
      (1_252, broken_glass, 200, ["Rp1,127", "Rp876", "Rp250"], "+Rp1"),
      (1_252, glass_bottles, 500, ["Rp1,502", "Rp876", "Rp626"], ""),
    )
    line: List<Text> = if rounding == "" { [] } else { ["Rounding | {rounding}"] }
    tab = with_sales_of(Thousandths.units(grams), glass_grade, Price(price)).open_tab("/loads/1")
    expect paid(tab) == amounts.map(it => Text(it)) and after_sales(tab) == line

    tab.click("Copy a summary")
    between: Text = if rounding == "" { "" } else { "Rounding: {rounding}\n\n" }
    expect (tab.copied() else "").contains("Sold for: {amounts[2]}\n\n{between}Unsold: 2 kg")
    tab.set_printing(true)
    expect after_sales(tab) == line
    tab.set_printing(false)

    tab.visit("/")
    sold: List<Text> = ["Joko | {amounts[1]}", "Tini | {amounts[2]}"]
    expect paid(tab).first() == amounts[0] and buyers(tab) == sold + line
    tab.click("Sold for")
    expect buyers(tab) == sold.reversed() + line
    tab.click("Sold for")
    expect buyers(tab) == sold + line
  })
}

test "two sales to one buyer have a line for rounding, and that buyer's row needs none" {
  play(() => {
    (sri, ani) = with_load([(mixed_paper, 1.255), (glass_bottles, 1.255)], "Joko")
    sell(sri, 1, [(mixed_paper, 1.255)], families: [paper])
    add_sale(sri, 1, "joko", "2027-02-28", [glass], [(glass_bottles, 1.255)])
    tab = ani.open_tab("/loads/1")
    expect paid(tab)[1..] + after_sales(tab) == ["Rp879", "Rp628", "Rounding | −Rp1"]
    tab.visit("/")
    expect buyers(tab) == ["Joko | Rp1,506"] and tab.texts(css("tbody tr > :nth-child(2)")) == ["1"]
  })
}

test "half a rupiah of cost is rounded away from zero, and the tally still adds up" {
  play(() => {
    (sri, ani) = with_load([(colored_bottles, 1), (mixed_plastic, 1)])
    sell(sri, 1, [(colored_bottles, 0.998), (mixed_plastic, 1.001)], prices: [2_500, 2_000])
    for address in ["/loads/1", "/"] {
      expect tally(ani.open_tab(address)) == [
        "Worth by our weights | Rp4,500",
        "Downgrading | −Rp1",
        "Lost weight | −Rp3",
        "Rounding | +Rp1",
        "Sold for | Rp4,497",
      ]
    }
  })
}

// ## Any sales

// Reads the amount that a line ends with, such as Rp1,506 or −Rp1.
fn rupiah_in(line: Str) -> Int {
  digits = line.cut_text("Rp").1 else panic("it has no amount")
  (digits.replace(",", "").to_int() else panic("that isn't a number"))
    * if line.contains("−") { -1 } else { 1 }
}

// At Rp1,450 a kilogram, nearly any of these needs rounding, and some come to just half a rupiah.
type Grams = Int where 1 <= it <= 3_000
data Sample { grams: Grams, is_tinis: Bool }

test "whatever is sold, each list of amounts comes to the total that's shown" (
  samples: [Sample; 4],
) {
  set_time_limit(3m)
  play(() => {
    (sri, ani, _) = new_group()
    sold = [(plastic, clear_bottles), (paper, mixed_paper), (metal, iron), (glass, glass_bottles)]
    _ = bundle(sri, [hand_in(ani, sold.map(it => (it.1, Thousandths.units(2_000))))])
    for i, (family, grade) in sold {
      weights = [(grade, Thousandths.units(samples[i].grams))]
      if i == 0 {
        sell(sri, 1, weights, prices: [1_450], families: [family])
      } else if samples[i].is_tinis {
        add_sale(sri, 1, "Tini", "2027-03-01", [family], weights, prices: [1_450])
      } else {
        add_sale(sri, 1, "Buyer {i}", "2027-03-01", [family], weights, prices: [1_450])
      }
    }

    tab = ani.open_tab("/loads/1")
    tab.click("Copy a summary")
    summary = tab.copied() else ""
    in_summary =
      summary.lines().filter(it => it.starts_with("Sold for") or it.starts_with("Rounding"))
    on_page = paid(tab) + after_sales(tab)
    tab.visit("/")
    for lines in [on_page, in_summary.map(it => Text(it)), paid(tab) + buyers(tab)] {
      expect lines.size > 2 and rupiah_in(lines[0]) == lines[1..].sum(it => rupiah_in(it))
      expect not lines.any(it => it.starts_with("Rounding") and rupiah_in(it) == 0)
    }
  })
}
