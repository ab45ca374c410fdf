// The ways to identify a security: an ISIN, a CUSIP or a ticker.
import unicode
import ./tokens

const isin_size = 12
const cusip_size = 9

const letters_and_digits = ascii_set_where(c => c is 'a'..='z' | 'A'..='Z' | '0'..='9')

pub fn has_isin_form(text: Str) -> Bool {
  text.size == isin_size
    and text.bytes.all(byte => letters_and_digits.has(byte))
    and text[0].is_letter()
    and text[1].is_letter()
    and text[isin_size - 1].is_digit()
}

// ISO 6166 spells each letter as a number from 10 to 35, and then applies Luhn's test.
pub fn has_right_check_digit(isin: Str) -> Bool {
  var digits = List<Int>()
  for byte in isin.bytes {
    value = Int(byte.to_digit(36) else return false)
    if value >= 10 { digits.push(value / 10) }
    digits.push(value % 10)
  }

  var total = 0
  for place, digit in digits.reversed() {
    weighted = if place % 2 == 1 { 2 * digit } else { digit }
    total += weighted / 10 + weighted % 10
  }

  total % 10 == 0
}

// Returns the ISIN and any CUSIP in it, as `codes_in` would find them.
pub fn codes_of(isin: Str) -> List<Text> {
  code = isin.lower_ascii()
  if code[..2] is "us" | "ca" { [code, code[2..2 + cusip_size]] } else { [code] }
}

// Both parts are in lower case. An exchange's name may have several words.
pub data Ticker { exchange: List<Text>, symbol: Text }

// These can be inside a symbol, as in ACM.B.
const joiners = ascii_set(".-/&_")

pub fn Ticker.parse(text: Str) -> Ticker? {
  lower = text.lower_ascii()
  (before, after) = lower.cut(':')
  words = before.words().list()
  symbol = (try after).trim().trim_suffix(".")  // London writes BP as "BP."
  if words.is_empty() or not words.all(is_code) or not is_code(symbol) { return none }
  Ticker { exchange: words.map(word => copy word), symbol }
}

fn is_code(text: Str) -> Bool {
  text.split_in(joiners)
    .all(part => not part.is_empty() and part.bytes.all(byte => letters_and_digits.has(byte)))
}

// Returns a notice's text in the form that the searches below expect.
pub fn fold(text: Str) -> Text {
  // A long dash parts two words, where a hyphen would join them.
  if text.is_ascii() { tokens.fold(text) } else { tokens.fold(text.replace("\u{2014}", " ")) }
}

// Returns each whole word that could be an ISIN or a CUSIP.
pub fn codes_in(folded: Str) -> List<Str> {
  var codes = List<Str>(), end = 0
  while next_long_word(folded, end) is some(start) {
    end = folded.skip(start, letters_and_digits)
    size = end - start
    if (size == isin_size or size == cusip_size)
        and not ends_in_word(folded[..start])
        and not starts_in_word(folded[end..]) {
      codes.push(folded[start..end])
    }
  }

  codes
}

// Returns where the next run of letters and digits begins that's as long as a CUSIP, or longer.
// Reading each stretch from its end skips most of the bytes of ordinary words.
fn next_long_word(text: [u8], from: Int) -> Int? {
  var start = from
  while start + cusip_size <= text.size {
    gap = text[start..start + cusip_size].find_last_where(byte => not letters_and_digits.has(byte))
      else return start
    start += gap + 1
  }

  none
}

// A whole symbol that follows a colon, and all the text before that colon.
pub data Quoted { before: Str, symbol: Str }

// These may be around a ticker's colon. A reply quotes a line with >, and | is a cell's edge.
const blanks = ascii_set(" \t\r\n>|")

pub fn symbols_in(folded: Str) -> List<Quoted> {
  var found = List<Quoted>(), from = 0
  while folded[from..].find(':') is some(distance) {
    colon = from + distance
    from = colon + 1
    if symbol_at_start(folded[folded.skip(from, blanks)..]) is some(symbol) {
      found.push(Quoted { before: folded[..colon], symbol })
    }
  }

  found
}

fn symbol_at_start(text: Str) -> Str? {
  var end = text.skip(0, letters_and_digits)
  if end == 0 { return none }

  while text.get(end) is some(mark) and joiners.has(mark) {
    part_end = text.skip(end + 1, letters_and_digits)

    // In "NYSE: ACM/TSX: ACM", the slash comes before the next exchange.
    is_exchange = mark == '/' and text.get(text.skip(part_end, " ")) == ':'
    if part_end == end + 1 or is_exchange { break }
    end = part_end
  }

  if starts_in_word(text[end..]) { none } else { text[..end] }
}

// Whether the text before a colon ends with the whole name of this ticker's exchange.
pub fn Ticker.has_exchange_in(self, before: Str) -> Bool {
  var rest = before
  for _, word in reverse @exchange {
    rest = rest.trim_end_chars(blanks).strip_suffix(word) else return false
    if ends_in_word(rest) { return false }
  }

  true
}

fn starts_in_word(text: Str) -> Bool { text.chars.first() is some(c) and is_word_part(c) }

fn ends_in_word(text: Str) -> Bool {
  text.last_bytes(4).chars.last() is some(c) and is_word_part(c)
}

// A script without capitals, such as Chinese, may put no spaces around a code.
fn is_word_part(c: Char) -> Bool { c is '0'..='9' or unicode.upper_char(c) != c }
