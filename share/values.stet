// The values that people type. A form shows the message that follows each `where`, and the server
// refuses whatever doesn't fit.

pub type Name = Text
  where not it.is_blank() and it.char_count() <= 60, "Enter a name of up to 60 characters."

// Whole rupiah per kilogram. Copper, the dearest thing that a waste bank sells, is about 100,000.
pub type Price = Int where 0 <= it <= 1_000_000, "Enter a price in whole rupiah, up to a million."

pub type Place = Text where it.char_count() <= 60, "Keep this to 60 characters."
pub type Note = Text where it.char_count() <= 500, "Keep this to 500 characters."

// A unit of this is a gram.
pub type Kilograms = Decimal(3)

// The limit is far more than a volunteer takes in, so it only stops a slip such as typing grams.
pub type SheetWeight = Kilograms where 0 <= it <= 5_000, "Enter a weight from 0 to 5,000 kg."
