// Finds the numbers in a text, in digits or in words, as exact fractions.
import ./dates { FoundDate }
import ./tokens { Token, has_at, is_joined_at, spell }

pub data Fraction { numerator: Int, denominator: Int }

// A number that covers `tokens[start..end]`. It has no value if it's malformed, too large or in a
// form that isn't understood. Even then it covers all of its tokens, so that the "1" in "1 1/2"
// isn't taken for a number.
pub data Number { start: Int, end: Int, value: Fraction? }

// Returns the numbers in order, leaving out those that are part of a date.
pub fn find_all(tokens: [Token], dates: [FoundDate]) -> List<Number> {
  var found = List<Number>(), at = 0
  for date in dates {
    if may_be_count(tokens, date) { continue }

    add_numbers(tokens[..date.start], at, edit found)
    at = date.end
  }

  add_numbers(tokens, at, edit found)
  found
}

const date_leads: [Str] = ["on", "of", "from", "by", "date", "dt", "effective", "payable"]

// Eight digits may be a count, unless they're a real date where one is expected.
fn may_be_count(tokens: [Token], found: FoundDate) -> Bool {
  lead_at = found.start - if has_at(tokens, found.start - 1, [":"]) { 2 } else { 1 }
  is_expected = found.date is :exact(_) and has_at(tokens, lead_at, date_leads)
  found.end - found.start == 1 and not is_expected
}

fn add_numbers(tokens: [Token], from: Int, edit found: List<Number>) {
  var at = from
  while at < tokens.size {
    if number_at(tokens, at) is some(number) {
      found.push(number)
      at = number.end
    } else {
      at += 1
    }
  }
}

fn number_at(tokens: [Token], start: Int) -> Number? {
  var number = try bare_number_at(tokens, start)

  // "ten (10)"
  if has_at(tokens, number.end, ["("])
      and bare_number_at(tokens, number.end + 1) is some(repeat)
      and has_at(tokens, repeat.end, [")"]) {
    if repeat.value != number.value { number.value = none }
    number.end = repeat.end + 1
  }

  // "0.5 of one share"
  if has_at(tokens, number.end, ["of"]) and has_at(tokens, number.end + 1, ["one"]) {
    number.end += 2
  }

  number
}

fn bare_number_at(tokens: [Token], start: Int) -> Number? {
  first = try tokens.get(start)
  is_leading_point =
    first.text == "." and first.gap is not :joined and has_joined_digits(tokens, start + 1)
  if not (first.kind is :digits or is_leading_point or cardinal(first.text) is not none) {
    return none
  }

  var end = start + 1
  while continuation(tokens, end) is some(size) { end += size }
  parts = tokens[start..end]
  value = if first.kind is :word { value_of_words(parts) } else { value_of_digits(spell(parts)) }
  Number { start, end, value }
}

fn has_joined_digits(tokens: [Token], at: Int) -> Bool {
  is_joined_at(tokens, at) and tokens[at].kind is :digits
}

const vulgar_fractions: [Str] = ["¼", "½", "¾", "⅓", "⅔", "⅕", "⅛"]

// Returns how many tokens from `at` carry on the number before them, or none if it has ended.
fn continuation(tokens: [Token], at: Int) -> Int? {
  token = try tokens.get(at)
  follows_word = tokens[at - 1].kind is :word
  if token.gap is :paragraph { return none }
  if token.is_one_of(vulgar_fractions) or token.is_one_of(["hundred", "thousand", "million"]) {
    return 1
  }

  if token.text == "and" and has_at(tokens, at + 1, ["a"]) and is_fraction_word_at(tokens, at + 2) {
    return 3
  }

  if follows_word {
    word_at = if token.is_one_of(["-", "and"]) { at + 1 } else { at }
    is_number_word = tokens.get(word_at) is some(word) and cardinal(word.text) is not none
    return if is_number_word or is_fraction_word_at(tokens, word_at) {
      word_at - at + 1
    } else {
      none
    }
  }

  // "1 000", "1 1/2", and the digits after a leading point
  is_numerator = has_at(tokens, at + 1, ["/"]) and has_joined_digits(tokens, at + 2)
  if token.kind is :digits
      and (token.gap is :joined
        or (token.gap is :space and (token.text.size == 3 or is_numerator))) {
    return 1
  }

  // "1,000", "1.5", "1/2" and "1-1/2"
  is_inner_mark =
    token.is_one_of([",", ".", "/", "'"]) or (token.text == "-" and has_at(tokens, at + 2, ["/"]))
  if is_inner_mark and token.gap is :joined and has_joined_digits(tokens, at + 1) {
    2
  } else {
    none
  }
}

fn is_fraction_word_at(tokens: [Token], at: Int) -> Bool {
  word = (tokens.get(at) else return false).text.trim_suffix("s")
  denominator(word) is not none
    or word.ends_with("eenth")
    or word.ends_with("ieth")
    or word.ends_with("dth")
}

fn value_of_digits(text: Str) -> Fraction? {
  if text.cut('/') is (above, some(below)) {
    return Fraction { numerator: try whole_number(above), denominator: try whole_number(below) }
  }

  (whole, after_point) = text.cut('.')
  decimals = (after_point else "").trim_end_chars("0")
  scale = try Int(10).checked_pow(decimals.size)
  units = if whole.is_empty() { 0 } else { try whole_number(whole) }
  remainder = if decimals.is_empty() { 0 } else { try plain_digits(decimals) }
  Fraction {
    numerator: try (try units.checked_mul(scale)).checked_add(remainder),
    denominator: scale,
  }
}

// Commas have to mark thousands, so "0,75" and "0,750" have no value.
fn whole_number(text: Str) -> Int? {
  groups = text.split(',').list()
  is_grouped =
    groups[0].size <= 3 and not text.starts_with("0") and groups[1..].all(group => group.size == 3)
  if groups.size > 1 and not is_grouped { return none }
  plain_digits(groups.join(""))
}

fn plain_digits(text: Str) -> Int? { Int.of(try text.to_u64()) }

// "twenty-five", "two hundred and fifty" or "two-thirds"
fn value_of_words(tokens: [Token]) -> Fraction? {
  words = tokens.map(token => token.text).filter(word => word != "-")
  if words is [above, below] and denominator(below.trim_suffix("s")) is some(parts) {
    return Fraction { numerator: try cardinal(above), denominator: parts }
  }

  Fraction { numerator: try whole_words(words), denominator: 1 }
}

fn whole_words(words: [Str]) -> Int? {
  (thousands, below_thousand) = try cut_multiple(words, "thousand")
  (hundreds, rest) = try cut_multiple(below_thousand, "hundred")
  thousands * 1000 + hundreds * 100 + (if rest.is_empty() { 0 } else { try below_hundred(rest) })
}

// Returns how many of `unit` the words begin with, and the words that are left.
fn cut_multiple(words: [Str], unit: Str) -> (Int, [Str])? {
  at = words.find(unit) else return (0, words)
  rest = words[at + 1..]
  (try below_hundred(words[..at]), if rest.first() == "and" { rest[1..] } else { rest })
}

fn below_hundred(words: [Str]) -> Int? {
  match words {
    [word] => cardinal(word)
    [tens, units] if tens.ends_with("ty") and cardinal(units) is some(1..=9) =>
      (try cardinal(tens)) + (try cardinal(units))
    else => none
  }
}

const parts_from_half: [Str] = [
  "half", "third", "fourth", "fifth", "sixth", "seventh", "eighth", "ninth", "tenth", "eleventh",
  "twelfth",
]

pub fn is_numeral(token: Token) -> Bool {
  token.kind is :digits or cardinal(token.text) is not none
}

// Every word of a notice is looked up here, and a table is quicker than searching a list.
table cardinal(word: Str) -> Int? {
  "zero"      => 0
  "one"       => 1
  "two"       => 2
  "three"     => 3
  "four"      => 4
  "five"      => 5
  "six"       => 6
  "seven"     => 7
  "eight"     => 8
  "nine"      => 9
  "ten"       => 10
  "eleven"    => 11
  "twelve"    => 12
  "thirteen"  => 13
  "fourteen"  => 14
  "fifteen"   => 15
  "sixteen"   => 16
  "seventeen" => 17
  "eighteen"  => 18
  "nineteen"  => 19
  "twenty"    => 20
  "thirty"    => 30
  "forty"     => 40
  "fifty"     => 50
  "sixty"     => 60
  "seventy"   => 70
  "eighty"    => 80
  "ninety"    => 90
  else        => none
}

fn denominator(word: Str) -> Int? {
  if word == "quarter" { 4 } else { parts_from_half.find(word).map(at => at + 2) }
}
