import test_tabs { css }
import server/scenarios
import ./helpers {
  bundle, cardboard, clear_bottles, day, hand_in, mixed_plastic, new_group, rows, tally, weigh,
}
import ./main { play }

test "the last 90 days end today" {
  expect Period.last_90_days.has(day("2026-12-02"), today: day("2027-03-01"))
  expect not Period.last_90_days.has(day("2026-12-01"), today: day("2027-03-01"))
}

test "buyers whose names differ only in case or spacing count as one" {
  names: List<Text> = [
    "Pak Joko",
    " pak JOKO ",
    "Pak  Joko",
    "Pak\u{a0}Joko",
    "PakJoko",
    "Pak Jono",
  ]
  loads = names.map(buyer => LoadResult {
    id: 1,
    buyer,
    sent_on: day("2027-01-10"),
    totals: compare([]).totals(),
  })

  expect by_buyer(loads).map(it => "{it.buyer}: {it.load_count}") == ["Pak Joko: 5", "Pak Jono: 1"]
}

test "the overview adds up the weighed loads of the period that's chosen"
    with scenarios, test_tabs {
  play(() => {
    (sri, ani, _) = new_group()
    expect ani.open_tab("/").is_visible("No load from this period has the buyer's weights yet.")
    for (buyer, on) in [
      ("pak joko ", "2027-02-20"), ("Pak Joko", "2027-01-10"), ("UD Maju", "2026-12-20"),
      ("UD Maju", "2025-06-01"),
    ] {
      _ = bundle(sri, [hand_in(ani, [(clear_bottles, 60), (cardboard, 40)], on: on)], buyer, on)
    }

    weigh(sri, 1, [(clear_bottles, 50), (mixed_plastic, 10), (cardboard, 35)])
    weigh(sri, 2, [(clear_bottles, 40), (mixed_plastic, 18), (cardboard, 40)])
    weigh(sri, 3, [(clear_bottles, 60), (mixed_plastic, 2), (cardboard, 39)])
    weigh(sri, 4, [(clear_bottles, 0), (cardboard, 0)])
    _ = bundle(sri, [hand_in(ani, [(cardboard, 500)])])

    tab = ani.open_tab("/")
    expect rows(tab, ".ends > div > *", 3) == [
      "Sold in grade | 264 kg | 88% of 300 kg",
      "Downgraded | 28 kg | 9.3% (−Rp70,000)",
      "Lost | 8 kg | 2.7% (−Rp17,600)",
    ]
    expect tally(tab) == [
      "Worth by our weights | Rp912,000",
      "Downgrading | −Rp70,000",
      "Lost weight | −Rp17,600",
      "Extra weight | +Rp3,000",
      "Sold for | Rp827,400",
    ]
    expect rows(tab, ".trend b, .trend small", 2) == ["1% | Dec 20", "20% | Jan 10", "15% | Feb 20"]
    expect tab.bounding_box(css(".trend a:last-child .downgraded")).height == 70.0
    expect tab.bounding_box(css(".trend a:last-child .lost")).height == 35.0
    expect rows(tab, ".differences li > *", 3) == [
      "Clear bottles bought as Mixed plastic | 28 kg | −Rp70,000",
      "Cardboard lost | 6 kg | −Rp9,600",
      "Clear bottles lost | 2 kg | −Rp8,000",
    ]
    expect rows(tab, "tbody tr > *", 7) == [
      "Pak Joko | 2 | 200 kg | 14% | 3.5% | Rp522,000 | 85.9%",
      "UD Maju | 1 | 100 kg | 0% | 1% | Rp305,400 | 100.5%",
    ]
    for (period, dates) in [
      ("This year", "Jan 10, Feb 20"),
      ("Last year", "Dec 20"),
      ("All time", "Jun 1, Dec 20, Jan 10, Feb 20"),
    ] {
      tab.click(period)
      expect tab.texts(css(".trend small")).join(", ") == dates
    }
  })
}
