// The page on a phone that's set to Indonesian.
import test_tabs { BrowserTab, css, open_blank_tab }
import server/scenarios
import ./account { signed_in }
import ./helpers { tally }
import ./main { play }

with scenarios, test_tabs

fn sris_phone() -> BrowserTab {
  signed_in("sri").open_tab("/", browser: "phone").close()
  tab = open_blank_tab("phone")
  tab.set_language("id-ID")
  tab.visit("/")
  tab.click("Mulai dengan daftar harga umum")
  tab
}

test "words, weights and refusals are in Indonesian, until English is chosen" {
  play(() => {
    tab = sris_phone()
    tab.click("Serahkan setoran")
    tab.click("Serahkan")
    expect tab.is_visible("Isi berat untuk setidaknya satu jenis.")
    tab.type("Kardus", "1.250")
    tab.click("Serahkan")
    expect tab.is_visible("Tulis berat seperti 12,5 atau 1250.")
    tab.type("Kardus", "1250,5")
    tab.click("Serahkan")
    expect tally(tab) == ["Kardus | 1.250,5 kg", "Jumlah | 1.250,5 kg"]
    tab.click("English")
    expect tally(tab) == ["Kardus | 1,250.5 kg", "Total | 1,250.5 kg"]
  })
}

test "a price with a point for its thousands isn't taken for a few rupiah" {
  play(() => {
    tab = sris_phone()
    tab.visit("/materials")
    tab.click("Ubah Kardus")
    tab.type("Harga biasa (Rp per kg)", "2.000")
    tab.click("Simpan")
    expect tab.texts(css(".field-error")) == ["Angka itu bisa dibaca dua cara. Tulis 2000 atau 2."]
  })
}
