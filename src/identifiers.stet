// The ways to identify a security: an ISIN, a CUSIP or a ticker.

pub const isin_size = 12

const letters_and_digits = ascii_set_where(c => c is 'a'..='z' | 'A'..='Z' | '0'..='9')

pub fn has_isin_form(text: Str) -> Bool {
  text.size == isin_size
    and text.bytes.all(byte => letters_and_digits.has(byte))
    and text[0].is_letter()
    and text[1].is_letter()
    and text[isin_size - 1].is_digit()
}

// ISO 6166 spells each letter as a number from 10 to 35, and then applies Luhn's test.
pub fn has_right_check_digit(isin: Str) -> Bool {
  var digits = List<Int>()
  for byte in isin.bytes {
    value = Int(byte.to_digit(36) else return false)
    if value >= 10 { digits.push(value / 10) }
    digits.push(value % 10)
  }

  var total = 0
  for place, digit in digits.reversed() {
    weighted = if place % 2 == 1 { 2 * digit } else { digit }
    total += weighted / 10 + weighted % 10
  }

  total % 10 == 0
}

// Both parts are in capitals, and an exchange's words have one space between them.
pub data Ticker { exchange: Text, symbol: Text }

// These can be inside a symbol, as in ACM.B.
const joiners = ascii_set(".-/&_")

pub fn Ticker.parse(text: Str) -> Ticker? {
  capitals = text.upper_ascii()
  (before, after) = capitals.cut(':')
  words = before.words().list()
  symbol = (try after).trim().trim_suffix(".")  // London writes BP as "BP."
  if words.is_empty() or not words.all(is_code) or not is_code(symbol) { return none }
  Ticker { exchange: words.join(" "), symbol }
}

fn is_code(text: Str) -> Bool {
  text.split_in(joiners)
    .all(part => not part.is_empty() and part.bytes.all(byte => letters_and_digits.has(byte)))
}
