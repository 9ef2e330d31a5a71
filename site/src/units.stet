// Weights and money, as the reader writes them.
import locale

type Thousandths = Decimal(3)

// Shows every gram, but no more decimals than it takes, as in 12.5 kg.
pub fn kg(grams: Int) -> Text { "{locale.number(Thousandths.units(grams))} kg" }

pub fn rupiah(whole: Int) -> Text { "Rp{locale.number(whole)}" }
