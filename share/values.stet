// The values that people type. A form shows the message that follows each `where`, and the server
// refuses whatever doesn't fit.

pub type Name = Text
  where not it.is_blank() and it.char_count() <= 60, "Enter a name of up to 60 characters."

// Whole rupiah per kilogram. Copper, the dearest thing that a waste bank sells, is about 100,000.
pub type Price = Int where 0 <= it <= 1_000_000, "Enter a price in whole rupiah, up to a million."
