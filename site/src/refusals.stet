// What the page changes in a refusal before it's shown.
import calls { CallError }
import ./units { rupiah }

// A catalog can't reformat a refusal's values, and an Indonesian reads Rp4,000 as four rupiah.
pub fn with_local_prices(refusal: CallError) -> CallError {
  words = refusal.message.split(' ').list().map(word => {
    price = word.strip_prefix("Rp")?.replace(",", "").to_int()
    price.map(it => rupiah(it)) else Text(word)
  })

  CallError { ..refusal, message: words.join(" ") }
}
