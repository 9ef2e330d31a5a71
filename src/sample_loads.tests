// One load, as it's sold to one buyer after another. Several files' scenes start from it.
import server/scenarios { TestClient }
import ./helpers {
  add_sale, bundle, cardboard, clear_bottles, glass, glass_bottles, hand_in, iron, metal,
  mixed_paper, mixed_plastic, new_group, paper, plastic, sell,
}

// Returns Sri and Ani. Load 1 is for Joko, is unweighed, and has 210 kg from all four families.
pub fn with_mixed_load() -> (TestClient, TestClient) {
  (sri, ani, _) = new_group()
  collected = hand_in(
    ani,
    [(clear_bottles, 50), (mixed_plastic, 20), (cardboard, 104), (iron, 14), (glass_bottles, 22)],
    on: "2026-12-20",
  )
  _ = bundle(sri, [collected], "Joko", "2026-12-28")
  (sri, ani)
}

// Joko has taken the plastic.
pub fn with_one_sale() -> (TestClient, TestClient) {
  (sri, ani) = with_mixed_load()
  sell(sri, 1, [(clear_bottles, 42), (mixed_plastic, 26)], families: [plastic])
  (sri, ani)
}

// What the report on Joko's sale shows, worked out by hand.
pub const jokos_ends: List<Text> = [
  "Sold in grade | 62 kg | 88.6% of 70 kg",
  "Downgraded | 6 kg | 8.6% (−Rp15,000)",
  "Lost | 2 kg | 2.9% (−Rp8,000)",
]

// Budi has taken the paper and the metal too.
pub fn with_two_sales() -> (TestClient, TestClient) {
  (sri, ani) = with_one_sale()
  add_sale(
    sri,
    1,
    "Budi",
    "2027-01-05",
    [paper, metal],
    [(cardboard, 90), (mixed_paper, 10), (iron, 14)],
    prices: [1_800, 700, 4_000],
  )
  (sri, ani)
}

// And Joko has come back for the glass.
pub fn with_three_sales() -> (TestClient, TestClient) {
  (sri, ani) = with_two_sales()
  add_sale(sri, 1, "joko", "2027-02-01", [glass], [(glass_bottles, 21)])
  (sri, ani)
}
