// Pressing "ID" or "EN" changes only the language.
import test_tabs { BrowserTab, css, open_tab }
import server/scenarios { TestClient, anonymous, checkpoint, wait }
import ./account { email_of, joined, mailed_code, sign_in_by_form, signed_in }
import ./helpers {
  add_sale, bundle, cardboard, clear_bottles, hand_in, history, load, new_group, paper, plastic,
  sell,
}
import ./main { play }
import ./people
import ./reset

with scenarios, test_tabs

fn switch_language(tab: BrowserTab) { tab.click(css("a.language")) }

// Returns Sri. Load 1's plastic and paper are two sales to Joko, at just our weights.
fn with_jokos_sales() -> TestClient {
  (sri, ani, _) = new_group()
  _ = bundle(sri, [hand_in(ani, [(clear_bottles, 50), (cardboard, 104)], "Masjid")], "Joko")
  sell(sri, 1, [(clear_bottles, 50)], families: [plastic])
  add_sale(sri, 1, "Joko", "2027-02-28", [paper], [(cardboard, 104)])
  sri
}

test "a correction of the second sale goes on in the other language" {
  play(() => {
    sri = with_jokos_sales()
    (language, correct, weight, buyer, save) = each(
      ("en", "Correct Sale 2", "Buyer's weight for Cardboard", "Pengepul", "Simpan"),
      ("id", "Koreksi Penjualan 2", "Timbangan pengepul untuk Cardboard", "Buyer", "Save"),
    )
    tab = sri.open_tab("/loads/1?lang={language}")
    tab.click(correct)
    tab.type(weight, "100")
    switch_language(tab)
    tab.type(buyer, "Tini")
    tab.click(save)

    sales = load(sri, 1).sales
    expect sales.map(it => "{it.buyer} {it.totals().paid / 1_000}")
      == ["Joko 200000", "Tini 160000"]
    expect sales[1].totals().lost == 4_000 and sales[1].totals().lost_cost == 6_400_000
    expect history(sri, 1)[2..].map(it => it.change) is [:corrected(was, _)] and was.number == 2
  })
}

test "an invitation works after a change of language, and then no more" {
  play(() => {
    (sri, since) = (signed_in("sri"), checkpoint())
    sri.send(Server.people.invite("Ani", email_of("Ani"), :volunteer))
    code = mailed_code("Ani", since)
    tab = open_tab("/reset#{code}")
    switch_language(tab)
    tab.type("Kata sandi", "a-password")
    tab.click("Simpan kata sandi")
    expect tab.is_visible("Masuk dengan kata sandi itu")
    expect signed_in("Ani").send(Server.account.me()).name == "Ani"
    expect anonymous().send(Server.reset.set_password(code, "another-password")) fails e
      and e.message.contains("expired")
  })
}

test "a link for a forgotten password works after two changes of language" {
  play(() => {
    (_, since) = (joined("ann"), checkpoint())
    anonymous().send(Server.reset.send_link(email_of("ann")))
    tab = open_tab("/reset#{mailed_code("ann", since)}")
    tab.type("Password", "another-password")
    for _ in 0..2 { switch_language(tab) }
    for label in ["Set password", "Sign in with it"] { tab.click(label) }
    sign_in_by_form(tab, "ann", "another-password")
    expect tab.is_visible("Your account")
  })
}

test "the overview keeps its period, and the sheets their search" {
  play(() => {
    sri = with_jokos_sales()
    _ = hand_in(sri, [(cardboard, 1)], "RT 03")
    tab = sri.open_tab("/")
    tab.click("All time")
    switch_language(tab)
    expect tab.texts(css("[role=tab][aria-selected=true]")) == ["Semua"]

    tab.visit("/sheets?lang=en")
    tab.type("Search", "Masjid")
    wait(each(0s, 1s))
    switch_language(tab)
    wait(1s)
    expect tab.value("Cari") == "Masjid" and tab.texts(css("tbody a")) == ["Setoran 1"]
  })
}

// ## Any screen

// An address's path, the parts of its query apart from the language, and its fragment.
fn place(tab: BrowserTab) -> (Text, List<Text>, Text?) {
  address = tab.address()
  (rest, fragment) = address.cut('#')
  (path, query) = rest.cut('?')
  parts = (query else "").split('&').list().filter(it => it != "" and not it.starts_with("lang="))
  (path, parts.map(it => Text(it)).sorted(), fragment.map(it => Text(it)))
}

// A screen's first line is its address.
fn contents(tab: BrowserTab) -> Text { tab.screen().lines()[1..].join("\n") }

// Each screen is opened with parameters that it reads, or else with some that it might one day.
test "on any screen, changing the language and changing it back changes nothing else" {
  set_time_limit(5m)
  play(() => {
    sri = with_jokos_sales()
    _ = hand_in(sri, [(cardboard, 1)], "RT 03 & 04")
    tab = if each(true, false) { sri.open_tab("/") } else { open_tab("/", browser: "visitor") }
    for address in [
      "/?period=last_year", "/sheets?search=03%20%26%2004&sort=place&page_size=50", "/sheets/new",
      "/sheets/2?a=1#b", "/sheets/2/edit", "/loads", "/loads/new", "/loads/1#sale-2",
      "/loads/1/weigh?sale=2", "/loads/1/sell?a=1&a=2", "/materials", "/people", "/account",
      "/forgot-password", "/reset#a-B_9", "/nowhere?a=%23#b",
    ] {
      tab.visit(address)
      if tab.count(css("main input[inputmode=decimal]")) > 1 {
        tab.type(css("main input[aria-label$=Cardboard][inputmode=decimal]"), "12,5")
      }

      (was_at, shown) = (place(tab), contents(tab))
      switch_language(tab)
      expect place(tab) == was_at and contents(tab) != shown
      switch_language(tab)
      expect place(tab) == was_at and contents(tab) == shown
    }
  })
}
