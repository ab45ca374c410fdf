// Finds the numbers in a text, in digits or in words, as exact fractions.
import ./dates { FoundDate }
import ./money { currencies }
import ./tokens { Token, has_at, is_joined_at, spell }

pub data Fraction { numerator: Int, denominator: Int }

// A number that covers `tokens[start..end]`. It has no value if it's malformed, too large or in a
// form that isn't understood. Even then it covers all of its tokens, so that the "1" in "1 1/2"
// isn't taken for a number.
pub data Number { start: Int, end: Int, value: Fraction? }

// Returns the numbers in order, leaving out those that are part of a date.
pub fn find_all(tokens: [Token], dates: [FoundDate]) -> List<Number> {
  var found = List<Number>(), at = 0
  for date in dates {
    if may_be_count(tokens, date) or cuts_number(tokens, date) { continue }

    add_numbers(tokens[..date.start], at, edit found)
    at = date.end
  }

  add_numbers(tokens, at, edit found)
  found
}

const date_leads: [Str] = ["on", "of", "from", "by", "date", "dt", "effective", "payable"]

// The "1/10" of "was 1/10" may be a count. So may eight digits, unless they're a real date where
// one is expected.
fn may_be_count(tokens: [Token], found: FoundDate) -> Bool {
  if found.date is :unreadable and digit_fraction_end(tokens, found.start) == found.end {
    return true
  }

  lead_at = found.start - if has_at(tokens, found.start - 1, [":"]) { 2 } else { 1 }
  is_expected = found.date is :exact(_) and has_at(tokens, lead_at, date_leads)
  found.end - found.start == 1 and not is_expected
}

// The "25 may" of "1.25 may change" has only part of a number, and so does "in March 1.25 shares".
fn cuts_number(tokens: [Token], found: FoundDate) -> Bool {
  is_between_digits(tokens, found.start - 1, [".", "/"])
    or (found.date is not :exact(_) and is_between_digits(tokens, found.end, [".", "/", ","]))
}

fn is_between_digits(tokens: [Token], at: Int, marks: [Str]) -> Bool {
  has_at(tokens, at, marks)
    and is_joined_at(tokens, at)
    and tokens[at - 1].kind is :digits
    and has_joined_digits(tokens, at + 1)
}

fn add_numbers(tokens: [Token], from: Int, edit found: List<Number>) {
  var at = from
  while at < tokens.size {
    if number_at(tokens, at) is some(number) {
      found.push(number)
      at = number.end
    } else {
      at += 1
    }
  }
}

fn number_at(tokens: [Token], start: Int) -> Number? {
  var number = try repeated_number_at(tokens, start)

  // "0.5 of one share" or "1/2 of 1%"
  of_at = past_hyphen(tokens, number.end)
  if number.value?.denominator != 1
      and has_at(tokens, of_at, ["of"])
      and repeated_number_at(tokens, past_hyphen(tokens, of_at + 1)) is some(whole) {
    if whole.value != Fraction { numerator: 1, denominator: 1 } { number.value = none }
    number.end = whole.end
  }

  number
}

// "ten", or "ten (10)"
fn repeated_number_at(tokens: [Token], start: Int) -> Number? {
  var number = try bare_number_at(tokens, start)
  if has_at(tokens, number.end, ["("])
      and bare_number_at(tokens, number.end + 1) is some(repeat)
      and has_at(tokens, repeat.end, [")"]) {
    if repeat.value != number.value { number.value = none }
    number.end = repeat.end + 1
  }

  number
}

fn bare_number_at(tokens: [Token], start: Int) -> Number? {
  var end = try opening_end(tokens, start)
  is_money = has_at(tokens, start - 1, currencies)
  while continuation(tokens, end, is_money) is some(next) { end = next }

  parts = tokens[start..end]
  value = if has_unclear_start(tokens, start) {
    none
  } else if parts[0].kind is :word {
    value_of_words(parts)
  } else {
    value_of_digits(spell(parts))
  }

  Number { start, end, value }
}

// Returns where the first piece of a number ends, if one begins at `start`.
fn opening_end(tokens: [Token], start: Int) -> Int? {
  first = try tokens.get(start)
  is_opening = match first.text {
    "." => has_joined_digits(tokens, start + 1)
      and not (first.gap is :joined and has_at(tokens, start - 1, ["."]))  // a row of dots
    "," => first.gap is not :joined and has_joined_digits(tokens, start + 1)
    "a" => is_magnitude_at(tokens, past_hyphen(tokens, start + 1))
    "point" => is_numeral_at(tokens, start + 1)
      and not has_at(tokens, start - 1, ["that", "this", "which", "the"])
    "second" => has_at(tokens, start - 1, ["every"])
    _ if is_fraction_word_at(tokens, start) => return lone_fraction_end(tokens, start)
    _ if first.kind is :mark => return vulgar_fraction_end(tokens, start)
    else => is_numeral(first) or is_magnitude_at(tokens, start)
  }

  if is_opening { start + 1 } else { none }
}

// "several hundred", or a point that may end the sentence before it, as in "receive.25 shares"
fn has_unclear_start(tokens: [Token], start: Int) -> Bool {
  if tokens[start].text != "." { return has_at(tokens, start - 1, ["several", "few", "many"]) }
  is_joined_at(tokens, start)
    and (tokens[start - 1].kind is not :mark or has_at(tokens, start - 1, [")", "%"]))
}

const period_leads: [Str] = [
  "first", "second", "third", "fourth", "last", "next", "this", "that", "the", "fiscal",
]

// "half a share", "a third of one" or "every tenth share", but not "the fourth quarter of 2026"
fn lone_fraction_end(tokens: [Token], start: Int) -> Int? {
  lead_at = if has_at(tokens, start - 1, ["-"]) { start - 2 } else { start - 1 }
  if has_at(tokens, lead_at, period_leads) { return none }

  next = past_hyphen(tokens, start + 1)
  has_of = has_at(tokens, next, ["of"])
  whole_at = if has_of { past_hyphen(tokens, next + 1) } else { next }
  if (has_of or tokens[start].text == "half") and has_at(tokens, whole_at, ["a", "an"]) {
    return whole_at + 1
  }

  is_of_count = is_numeral_at(tokens, whole_at)
    and (has_of or tokens[whole_at].text == "one")
    and tokens[whole_at].text.to_int() is not some(1900..=2199)
  stands_alone =
    tokens.get(start + 1) is not some(after) or after.kind is :stop or after.starts_line()
  is_count = is_of_count
    or (stands_alone and (tokens[start].text == "half" or has_at(tokens, start - 1, ["a"])))
    or has_at(tokens, next, ["share", "unit", "percent"])
    or has_at(tokens, start - 1, ["every"])
  if is_count { start + 1 } else { none }
}

fn has_joined_digits(tokens: [Token], at: Int) -> Bool {
  is_joined_at(tokens, at) and tokens[at].kind is :digits
}

fn past_hyphen(tokens: [Token], at: Int) -> Int {
  if has_at(tokens, at, ["-"]) and is_joined_at(tokens, at) { at + 1 } else { at }
}

// Returns where the next piece of the number before `at` ends, or none if the number has ended.
fn continuation(tokens: [Token], at: Int, is_money: Bool) -> Int? {
  token = try tokens.get(at)
  if token.gap is :paragraph { return none }

  next = past_hyphen(tokens, at)
  after_link = past_hyphen(tokens, next + 1)
  if vulgar_fraction_end(tokens, next) is some(end) { return end }
  magnitude_at = if token.text == "-" { at + 1 } else { at }
  if is_magnitude_at(tokens, magnitude_at) { return magnitude_at + 1 }
  if has_at(tokens, next, ["point"]) and is_numeral_at(tokens, after_link) { return after_link + 1 }

  // "two-and-a-half", but not "$10 and 1/2 share"
  has_and = has_at(tokens, next, ["and", "&"])
  if has_and and not is_money and fraction_end(tokens, after_link) is some(end) { return end }

  // "1 1/2" and "1-1/2"
  if digit_fraction_end(tokens, next) is some(end) { return end }

  if tokens[at - 1].kind is :word {
    ends_in_hundreds = has_at(tokens, at - 1, ["hundred", "thousand"]) and not token.starts_line()
    has_link = token.text == "-" or (token.text == "," and ends_in_hundreds)
    word_at = if has_and { after_link } else if has_link { at + 1 } else { at }
    is_more = tokens.get(word_at) is some(word)
      and (cardinal(word.text) is not none or (word.kind is :digits and ends_in_hundreds))
    return if is_more or is_fraction_word_at(tokens, word_at) { word_at + 1 } else { none }
  }

  // "1 000", "5k", and the digits after a leading point
  is_group = token.text.size == 3 and (not token.starts_line() or token.text == "000")
  if token.kind is :digits and (token.gap is :joined or is_group) { return at + 1 }
  if token.gap is :joined and token.text is "k" | "mn" | "bn" { return at + 1 }

  // "1,000", "1.5" and "1/2"
  if is_between_digits(tokens, at, [",", ".", "/", "'", "·"]) { at + 2 } else { none }
}

// Returns where "a half", "three-quarters", "1/2" or "½" ends.
fn fraction_end(tokens: [Token], start: Int) -> Int? {
  word_at = past_hyphen(tokens, start + 1)
  has_count = has_at(tokens, start, ["a"]) or is_numeral_at(tokens, start)
  if has_count and is_fraction_word_at(tokens, word_at) { return word_at + 1 }
  digit_fraction_end(tokens, start) else vulgar_fraction_end(tokens, start)
}

fn digit_fraction_end(tokens: [Token], start: Int) -> Int? {
  is_fraction = has_at(tokens, start + 1, ["/"])
    and tokens[start].kind is :digits
    and tokens.get(start + 2)?.kind == :digits
  if is_fraction { start + 3 } else { none }
}

// "½" or "¹/₂"
fn vulgar_fraction_end(tokens: [Token], start: Int) -> Int? {
  match try (try tokens.get(start)).text.chars.first() {
    '¼'..='¾' | '⅐'..='⅟' => start + 1
    '¹' | '²' | '³' | '⁴'..='⁹' if has_at(tokens, start + 1, ["/"]) => min(start + 3, tokens.size)
    else => none
  }
}

fn is_magnitude_at(tokens: [Token], at: Int) -> Bool {
  match (tokens.get(at) else return false).text {
    "hundred" | "thousand" | "million" | "billion" | "trillion" => true
    "pair" | "couple" | "dozen" | "lakh" | "crore" => true
    else => false
  }
}

fn is_fraction_word_at(tokens: [Token], at: Int) -> Bool {
  var word = (tokens.get(at) else return false).text
  if word.bytes is [.., 's'] { word = word[..word.size - 1] }
  denominator(word) is not none
    or word.bytes is [.., 'e', 'e', 'n', 't', 'h'] | [.., 'i', 'e', 't', 'h'] | [.., 'd', 't', 'h']
}

fn value_of_digits(text: Str) -> Fraction? {
  if text.cut('/') is (above, some(below)) {
    return Fraction { numerator: try whole_number(above), denominator: try whole_number(below) }
  }

  (whole, after_point) = text.cut('.')
  decimals = (after_point else "").trim_end_chars("0")
  scale = try Int(10).checked_pow(decimals.size)
  units = if whole.is_empty() { 0 } else { try whole_number(whole) }
  remainder = if decimals.is_empty() { 0 } else { try plain_digits(decimals) }
  Fraction {
    numerator: try (try units.checked_mul(scale)).checked_add(remainder),
    denominator: scale,
  }
}

// Commas have to mark thousands, so "0,75" and "0,750" have no value.
fn whole_number(text: Str) -> Int? {
  groups = text.split(',').list()
  is_grouped =
    groups[0].size <= 3 and not text.starts_with("0") and groups[1..].all(group => group.size == 3)
  if groups.size > 1 and not is_grouped { return none }
  plain_digits(groups.join(""))
}

fn plain_digits(text: Str) -> Int? { Int.of(try text.to_u64()) }

// "twenty-five", "two hundred and fifty", "a hundred" or "two-thirds"
fn value_of_words(tokens: [Token]) -> Fraction? {
  var words = tokens.map(token => token.text).filter(word => word != "-")
  if words[0] == "a" { words[0] = "one" }
  if words[0] is "hundred" | "thousand" { words.insert(0, "one") }

  if words is [above, below] and denominator(below.trim_suffix("s")) is some(parts) {
    if above.ends_with("ty") and not below.ends_with("s") { return none }  // "twenty-fifth"
    return Fraction { numerator: try cardinal(above), denominator: parts }
  }

  Fraction { numerator: try whole_words(words), denominator: 1 }
}

fn whole_words(words: [Str]) -> Int? {
  (thousands, below_thousand) = try cut_multiple(words, "thousand")
  (hundreds, rest) = try cut_multiple(below_thousand, "hundred")
  thousands * 1000 + hundreds * 100 + (if rest.is_empty() { 0 } else { try below_hundred(rest) })
}

// Returns how many of `unit` the words begin with, and the words that are left.
fn cut_multiple(words: [Str], unit: Str) -> (Int, [Str])? {
  at = words.find(unit) else return (0, words)
  rest = words[at + 1..]
  (try below_hundred(words[..at]), if rest.first() == "and" { rest[1..] } else { rest })
}

fn below_hundred(words: [Str]) -> Int? {
  match words {
    [word] => cardinal(word)
    [tens, units] if tens.ends_with("ty") and cardinal(units) is some(1..=9) =>
      (try cardinal(tens)) + (try cardinal(units))
    else => none
  }
}

pub fn is_numeral(token: Token) -> Bool {
  token.kind is :digits or cardinal(token.text) is not none
}

fn is_numeral_at(tokens: [Token], at: Int) -> Bool {
  tokens.get(at) is some(token) and is_numeral(token)
}

// Every word of a notice is looked up here, and a table is quicker than searching a list.
table cardinal(word: Str) -> Int? {
  "zero"      => 0
  "one"       => 1
  "two"       => 2
  "three"     => 3
  "four"      => 4
  "five"      => 5
  "six"       => 6
  "seven"     => 7
  "eight"     => 8
  "nine"      => 9
  "ten"       => 10
  "eleven"    => 11
  "twelve"    => 12
  "thirteen"  => 13
  "fourteen"  => 14
  "fifteen"   => 15
  "sixteen"   => 16
  "seventeen" => 17
  "eighteen"  => 18
  "nineteen"  => 19
  "twenty"    => 20
  "thirty"    => 30
  "forty"     => 40
  "fifty"     => 50
  "sixty"     => 60
  "seventy"   => 70
  "eighty"    => 80
  "ninety"    => 90
  else        => none
}

table denominator(word: Str) -> Int? {
  "half" or "halve"     => 2
  "third"               => 3
  "fourth" or "quarter" => 4
  "fifth"               => 5
  "sixth"               => 6
  "seventh"             => 7
  "eighth"              => 8
  "ninth"               => 9
  "tenth"               => 10
  "eleventh"            => 11
  "twelfth"             => 12
  else                  => none
}
