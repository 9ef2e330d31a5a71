// The page on a phone that's set to Indonesian.
import test_tabs { BrowserTab, css, open_blank_tab }
import server/scenarios
import ./account { signed_in }
import ./helpers {
  add_sale, bundle, cardboard, glass_bottles, hand_in, iron, metal, mixed_paper, paper, reopen,
  sell, tally,
}
import ./main { play }

with scenarios, test_tabs

fn sris_phone() -> BrowserTab {
  signed_in("sri").open_tab("/", browser: "phone").close()
  tab = open_blank_tab("phone")
  tab.set_language("id-ID")
  tab.visit("/")
  tab.click("Mulai dengan daftar harga umum")
  tab
}

test "words, weights and refusals are in Indonesian, until English is chosen" {
  play(() => {
    tab = sris_phone()
    tab.click("Serahkan setoran")
    tab.click("Serahkan")
    expect tab.is_visible("Isi berat untuk setidaknya satu jenis.")
    tab.type("Kardus", "1.250")
    tab.click("Serahkan")
    expect tab.is_visible("Tulis berat seperti 12,5 atau 1250.")
    tab.type("Kardus", "1250,5")
    tab.click("Serahkan")
    expect tally(tab) == ["Kardus | 1.250,5 kg", "Jumlah | 1.250,5 kg"]
    tab.click("English")
    expect tally(tab) == ["Kardus | 1,250.5 kg", "Total | 1,250.5 kg"]
  })
}

test "a comma before three digits is in no doubt" {
  play(() => {
    tab = sris_phone()
    tab.click("Serahkan setoran")
    tab.type("Kardus", "1,255")
    tab.click("Serahkan")
    expect tally(tab) == ["Kardus | 1,255 kg", "Jumlah | 1,255 kg"]
  })
}

test "a price with a point for its thousands isn't taken for a few rupiah" {
  play(() => {
    tab = sris_phone()
    tab.visit("/materials")
    tab.click("Ubah Kardus")
    tab.type("Harga biasa (Rp per kg)", "2.000")
    tab.click("Simpan")
    expect tab.texts(css(".field-error")) == ["Angka itu bisa dibaca dua cara. Tulis 2000 atau 2."]
  })
}

test "a refusal gives a usual price with a point for its thousands" {
  play(() => {
    (tab, sri) = (sris_phone(), signed_in("sri"))
    _ = bundle(sri, [hand_in(sri, [(cardboard, 10)])])
    tab.visit("/loads/1/weigh")
    tab.type("Timbangan pengepul untuk Kardus", "0")
    tab.type("Harga per kg untuk Kardus", "0")
    tab.type("Timbangan pengepul untuk Kertas campur", "10")
    tab.click("Simpan")
    expect tab.texts(css(".form-error")) == [
      "Kardus tidak ada di nota, sedangkan Kertas campur melebihi timbangan kita. Berapa harga Kardus seandainya dibeli? Harga biasanya Rp1.600 per kg, dan di sini harganya tidak boleh di bawah Kertas campur.",
    ]
  })
}

test "no screen is wider than a small phone" {
  set_time_limit(2m)
  play(() => {
    (tab, sri) = (sris_phone(), signed_in("sri"))
    for _ in 0..2 {
      _ = bundle(sri, [hand_in(sri, [(cardboard, 1234.567)])], "UD Sumber Rejeki")
    }

    sell(sri, 1, [(cardboard, 1000), (mixed_paper, 200)])
    _ = hand_in(sri, [(cardboard, 2)])
    tab.resize(360, 700)
    for address in [
      "/", "/sheets", "/sheets/new", "/loads", "/loads/1", "/loads/2", "/loads/2/weigh",
      "/materials", "/people",
    ] {
      tab.visit(address)
      expect not tab.overflows_horizontally(css("main"))
    }
  })
}

// Load 1 has two sales with long names and large figures, and some of it is unsold.
fn sell_in_parts() {
  sri = signed_in("sri")
  _ = bundle(
    sri,
    [hand_in(sri, [(cardboard, 4321.567), (iron, 4321.567), (glass_bottles, 1234.567)])],
    "UD Sumber Rejeki Abadi Sentosa",
  )
  sell(sri, 1, [(cardboard, 2000.125), (mixed_paper, 1200.125)], families: [paper])
  add_sale(
    sri,
    1,
    "CV Logam Mulia Jaya Makmur Bersama",
    "2027-03-01",
    [metal],
    [(iron, 4000.125)],
    prices: [40_000],
  )
}

test "the screens of a load with several sales are in Indonesian, and fit a small phone" {
  set_time_limit(2m)
  play(() => {
    tab = sris_phone()
    sell_in_parts()
    tab.resize(360, 700)
    for (address, words) in [
      ("/", "Belum terjual saat ini"),
      ("/loads", "Terjual sebagian"),
      ("/loads/1", "Batalkan Penjualan 2"),
      ("/loads/1/weigh?sale=2", "Kertas (di penjualan lain)"),
      ("/loads/1/sell", "Kelompok dalam penjualan ini"),
    ] {
      tab.visit(address)
      expect tab.is_visible(words) and not tab.overflows_horizontally(css("main"))
    }

    tab.type("Pengepul", "Tini")
    for label in ["Kaca", "Simpan"] { tab.click(label) }
    expect tab.is_visible(
      "Penjualan ke Tini tidak punya timbang masuk maupun timbang keluar. Centang kelompok yang dijual."
    )

    reopen(signed_in("sri"), 1)
    for address in ["/loads/1", "/loads/1/weigh"] {
      tab.visit(address)
      expect not tab.overflows_horizontally(css("main"))
    }
  })
}

test "at 1,200 pixels, no table cuts off a heading or a figure, in either language" {
  set_time_limit(2m)
  play(() => {
    tab = sris_phone()
    sell_in_parts()
    tab.resize(1_200, 800)
    for language in ["id", "en"] {
      for (address, headings) in [("/", 7), ("/loads", 7), ("/loads/1", 7 + 5)] {
        tab.visit("{address}?lang={language}")
        expect tab.count(css("thead th")) == headings

        // A heading's button sticks out into the table's margin, so it's measured in place of its
        // cell.
        for part in [".data-table", "th:not(:has(button)), th button, th span", "td"] {
          expect not tab.overflows_horizontally(css(part))
        }
      }
    }
  })
}
