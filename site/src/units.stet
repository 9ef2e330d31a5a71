// Weights, money and dates, as the reader writes them.
import locale
import time
import ../../share/values { Thousandths }

// Shows every gram, but no more decimals than it takes, as in 12.5 kg.
pub fn kg(grams: Int) -> Text { "{locale.number(Thousandths.units(grams))} kg" }

pub fn rupiah(whole: Int) -> Text { "Rp{locale.number(whole)}" }

pub fn today() -> time.Date {
  now = Clock.now()
  locale.local_date(now) else time.date(now)
}
