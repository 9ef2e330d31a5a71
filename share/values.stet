// The values that people type. A form shows the message that follows each `where`, and the server
// refuses whatever doesn't fit.

pub type Name = Text
  where not it.is_blank() and it.char_count() <= 60, "Enter a name of up to 60 characters."

// Whole rupiah per kilogram. Copper, the dearest thing that a waste bank sells, is about 100,000.
pub type Price = Int where 0 <= it <= 1_000_000, "Enter a price in whole rupiah, up to a million."

pub type Place = Text where it.char_count() <= 60, "Keep this to 60 characters."
pub type Note = Text where it.char_count() <= 500, "Keep this to 500 characters."

pub type Reason = Text
  where not it.is_blank() and it.char_count() <= 500, "Say why, in up to 500 characters."

pub type Thousandths = Decimal(3)

// A weight as it's written in a field, with Indonesia's decimal comma. A plain Decimal would be
// shown there as 2.500, which an Indonesian reads as two and a half tonnes.
pub data Kilograms { grams: Size }

pub Kilograms is Shown {
  fn text(self) -> Text {
    (whole, rest) = (@grams / 1_000, @grams % 1_000)
    if rest == 0 { return "{whole}" }
    if rest % 100 == 0 { return "{whole},{rest / 100}" }
    if rest % 10 == 0 { return "{whole},{(rest / 10).zero_pad(2)}" }
    "{whole},{rest.zero_pad(3)}"
  }
}

pub Kilograms is FromText {
  misfit = "must be a weight such as 12,5 or 1250"

  // Some keypads only have a point, so that will do too, unless it could be marking thousands.
  fn read(text: Str) -> Kilograms? {
    if text.cut('.') is (whole, some(rest)) and rest.size == 3 and whole != "0" { return none }
    kilograms = try Thousandths.read(text.replace(",", "."))
    Kilograms { grams: try Size.of(kilograms.units) }
  }
}

// The limit is far more than a volunteer takes in, so it only stops a slip such as typing grams.
pub type SheetWeight = Kilograms where it.grams <= 5_000_000, "Enter a weight from 0 to 5,000 kg."

pub type LoadWeight = Kilograms where it.grams <= 50_000_000, "Enter a weight from 0 to 50,000 kg."
