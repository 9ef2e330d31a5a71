// Weights, money and dates, as the reader writes them.
import locale
import time
import ../../share/values { Thousandths }

// Shows every gram, but no more decimals than it takes, as in 12.5 kg.
pub fn kg(grams: Int) -> Text { "{locale.number(Thousandths.units(grams))} kg" }

pub fn rupiah(whole: Int) -> Text { "Rp{locale.number(whole)}" }

// A comparison's amounts are in thousandths of a rupiah, and are only rounded to be shown.
// Half a rupiah goes away from zero, so a cost is the same size with its sign or without.
pub fn to_rupiah(amount: Int) -> Int { Thousandths.units(amount).to_int(:half_up) }
pub fn money(amount: Int) -> Text { rupiah(to_rupiah(amount)) }

pub fn signed(amount: Int) -> Text {
  sign = if amount < 0 { "−" } else if amount > 0 { "+" } else { "" }
  "{sign}{money(amount.abs())}"
}

pub fn share(part: Int, whole: Int) -> Text {
  locale.percent(if whole == 0 { 0.0 } else { F64(part) / F64(whole) }, max_decimals: 1)
}

pub fn today() -> time.Date {
  now = Clock.now()
  locale.local_date(now) else time.date(now)
}
