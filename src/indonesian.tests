// The page on a phone that's set to Indonesian.
import test_tabs { BrowserTab, css, open_blank_tab }
import server/scenarios
import ./account { signed_in }
import ./helpers { bundle, cardboard, hand_in, mixed_paper, tally, weigh }
import ./main { play }

with scenarios, test_tabs

fn sris_phone() -> BrowserTab {
  signed_in("sri").open_tab("/", browser: "phone").close()
  tab = open_blank_tab("phone")
  tab.set_language("id-ID")
  tab.visit("/")
  tab.click("Mulai dengan daftar harga umum")
  tab
}

test "words, weights and refusals are in Indonesian, until English is chosen" {
  play(() => {
    tab = sris_phone()
    tab.click("Serahkan setoran")
    tab.click("Serahkan")
    expect tab.is_visible("Isi berat untuk setidaknya satu jenis.")
    tab.type("Kardus", "1.250")
    tab.click("Serahkan")
    expect tab.is_visible("Tulis berat seperti 12,5 atau 1250.")
    tab.type("Kardus", "1250,5")
    tab.click("Serahkan")
    expect tally(tab) == ["Kardus | 1.250,5 kg", "Jumlah | 1.250,5 kg"]
    tab.click("English")
    expect tally(tab) == ["Kardus | 1,250.5 kg", "Total | 1,250.5 kg"]
  })
}

test "a comma before three digits is in no doubt" {
  play(() => {
    tab = sris_phone()
    tab.click("Serahkan setoran")
    tab.type("Kardus", "1,255")
    tab.click("Serahkan")
    expect tally(tab) == ["Kardus | 1,255 kg", "Jumlah | 1,255 kg"]
  })
}

test "a price with a point for its thousands isn't taken for a few rupiah" {
  play(() => {
    tab = sris_phone()
    tab.visit("/materials")
    tab.click("Ubah Kardus")
    tab.type("Harga biasa (Rp per kg)", "2.000")
    tab.click("Simpan")
    expect tab.texts(css(".field-error")) == ["Angka itu bisa dibaca dua cara. Tulis 2000 atau 2."]
  })
}

test "a refusal gives a usual price with a point for its thousands" {
  play(() => {
    (tab, sri) = (sris_phone(), signed_in("sri"))
    _ = bundle(sri, [hand_in(sri, [(cardboard, 10)])])
    tab.visit("/loads/1/weigh")
    tab.type("Timbangan pengepul untuk Kardus", "0")
    tab.type("Harga per kg untuk Kardus", "0")
    tab.type("Timbangan pengepul untuk Kertas campur", "10")
    tab.click("Simpan")
    expect tab.texts(css(".form-error")) == [
      "Kardus tidak ada di nota, sedangkan Kertas campur melebihi timbangan kita. Berapa harga Kardus seandainya dibeli? Harga biasanya Rp1.600 per kg, dan di sini harganya tidak boleh di bawah Kertas campur.",
    ]
  })
}

test "no screen is wider than a small phone" {
  set_time_limit(2m)
  play(() => {
    (tab, sri) = (sris_phone(), signed_in("sri"))
    for _ in 0..2 {
      _ = bundle(sri, [hand_in(sri, [(cardboard, 1234.567)])], "UD Sumber Rejeki")
    }

    weigh(sri, 1, [(cardboard, 1000), (mixed_paper, 200)])
    _ = hand_in(sri, [(cardboard, 2)])
    tab.resize(360, 700)
    for address in [
      "/", "/sheets", "/sheets/new", "/loads", "/loads/1", "/loads/2", "/loads/2/weigh",
      "/materials", "/people",
    ] {
      tab.visit(address)
      expect not tab.overflows_horizontally(css("main"))
    }
  })
}
