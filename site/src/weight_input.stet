// A field for a weight, and its unit.
import locale
import messages { translate }
import ../../share/values { Kilograms }

table Say                              | text: Literal? {
  in_doubt(whole: Text, decimal: Text) | `That could be two numbers. Write {whole} or {decimal}.`
}

Say is translated

// `typed` is what the field has in it, and `saved` is the weight that it started with.
pub view WeightInput(typed: Str, saved: Kilograms?, ...input) {
  <input inputmode="decimal" autocomplete="off" form-problem={problem(typed.trim(), saved)} .../>
  <span>"kg"</span>
}

fn problem(typed: Str, saved: Kilograms?) -> Text? {
  if typed.is_blank() or typed == saved?.text() { return none }

  // A catalog can't translate a type's own message, so this gives one that it can.
  weight = Kilograms.read(typed) else return translate("Enter a weight such as 12,5 or 1250.")

  // The field's comma is a decimal one, but an English page also marks thousands with a comma.
  whole = typed.replace(",", "")
  if whole == typed or locale.number(try whole.to_int()) != typed { return none }
  say(:in_doubt(whole, if weight.text() == typed { "{typed}0" } else { weight.text() }))
}
