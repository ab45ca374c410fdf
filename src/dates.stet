// Finds the dates that are written in a text.
import time { Date }
import ./time_of_day
import ./tokens { Token, has_at, is_joined_at }

// How to read a date such as 03/04/2027.
pub type DateOrder = month_first | day_first

pub type WrittenDate =
  | exact(Date)
  | no_year(month: Int, day: Int)
  | ambiguous
  | runs_on     // such as "March 5, 2027/2028"
  | unreadable  // digits where a date should be
  | impossible  // such as February 30

// A date that covers `tokens[start..end]`.
pub data FoundDate { start: Int, end: Int, date: WrittenDate }

// The Gregorian calendar, stated without std's help.
pub spec fn is_real_date(year: Int, month: Int, day: Int) -> Bool {
  is_leap_year = year % 4 == 0 and (year % 100 != 0 or year % 400 == 0)
  last_day = match month {
    2 => if is_leap_year { 29 } else { 28 }
    4 | 6 | 9 | 11 => 30
    else => 31
  }

  0 <= year <= 9999 and 1 <= month <= 12 and 1 <= day <= last_day
}

// A day that doesn't exist is never moved to one that does.
fn calendar_date(year: Int, month: Int, day: Int) -> WrittenDate {
  claim if is_real_date(year, month, day) {
    result is :exact(date) and date.year == year and date.month == month and date.day == day
  } else {
    result is :impossible
  }

  if Date.of(year, month, day) is some(date) { :exact(date) } else { :impossible }
}

// Returns the dates in order. None of them overlap.
pub fn find_all(tokens: [Token], order: DateOrder?) -> List<FoundDate> {
  var found = List<FoundDate>(), at = 0
  while at < tokens.size {
    if date_at(tokens, at, order) is some(date) {
      found.push(if runs_on(tokens, date) { FoundDate { ..date, date: :runs_on } } else { date })
      at = date.end
    } else {
      at += 1
    }
  }

  found
}

// Whether digits follow a date that may be another day or year for it.
fn runs_on(tokens: [Token], found: FoundDate) -> Bool {
  var at = found.end
  if found.date is :no_year(_, _) {
    at = skip(tokens, skip(tokens, at, [",", "-", "/", "or", "and", "&", "to"]), ["'"])
  } else if has_at(tokens, at, ["or"])
      or (has_at(tokens, at, ["-", "/"]) and is_joined_at(tokens, at + 1)) {
    at += 1
  } else {
    return false
  }

  next = tokens.get(at) else return false
  is_amount = has_at(tokens, skip(tokens, at + 1, ["-"]), ["for", "%"])
  next.kind is :digits
    and not next.starts_line()
    and not is_amount
    and not time_of_day.is_clock_part(tokens, at)
    and date_at(tokens, at, none) is none
}

fn date_at(tokens: [Token], at: Int, order: DateOrder?) -> FoundDate? {
  match tokens[at].kind {
    :word => month_then_day(tokens, at)
    :digits => year_first(tokens, at)
      else all_digits(tokens, at, order)
      else day_then_month(tokens, at)
      else compact(tokens, at)
      else former_date(tokens, at)
      else spaced_digits(tokens, at)
    :stop | :mark => none
  }
}

const separators: [Str] = ["-", "/", "."]
const ordinal_endings: [Str] = ["st", "nd", "rd", "th"]

// "March 5, 2027", "Mar. 5th 2027" or "March 5"
fn month_then_day(tokens: [Token], start: Int) -> FoundDate? {
  month = try month_at(tokens, start)
  day_at = skip(tokens, start + 1, separators)
  day = try day_number_at(tokens, day_at)
  with_year(tokens, start, skip(tokens, day_at + 1, ordinal_endings), month, day)
}

// "5 March 2027", "5th day of March, 2027", "05-MAR-27" or "5 March"
fn day_then_month(tokens: [Token], start: Int) -> FoundDate? {
  day = try day_number_at(tokens, start)
  var at = skip(tokens, start + 1, ordinal_endings)
  at = skip(tokens, skip(tokens, at, ["day"]), ["of"])
  at = skip(tokens, at, separators)
  month = try month_at(tokens, at)

  // In "0.25 March 5, 2027", the month belongs with the day after it.
  rival = if is_joined_at(tokens, at) { none } else { month_then_day(tokens, at) }
  if rival is some(other) and other.date is not :no_year(_, _) { return none }
  with_year(tokens, start, at + 1, month, day)
}

// Completes a date whose month and day end at `end`.
fn with_year(tokens: [Token], start: Int, end: Int, month: Int, day: Int) -> FoundDate {
  at = skip(tokens, skip(tokens, end, separators), [",", "of"])
  is_one_word = is_joined_at(tokens, end)
    and is_joined_at(tokens, at)
    and is_joined_at(tokens, end - 1)
    and not has_at(tokens, end - 1, ordinal_endings)
  short_year = if is_one_word { short_year_at(tokens, at) } else { none }
  year = full_year_at(tokens, at)
    else short_year
    else return FoundDate { start, end, date: :no_year(month, day) }

  FoundDate { start, end: at + 1, date: calendar_date(year, month, day) }
}

// "2027-03-05", "2027/3/5" or "2027-Mar-05"
fn year_first(tokens: [Token], start: Int) -> FoundDate? {
  if not has_three_parts(tokens, start) { return none }
  year = try number_at(tokens, start, 4, 4)
  month = try (number_at(tokens, start + 2, 1, 2) else month_at(tokens, start + 2))
  day = try number_at(tokens, start + 4, 1, 2)
  FoundDate { start, end: start + 5, date: calendar_date(year, month, day) }
}

// "03/25/2027", "25.03.2027" or "3/25/27"
fn all_digits(tokens: [Token], start: Int, order: DateOrder?) -> FoundDate? {
  if not has_three_parts(tokens, start) { return none }
  first = try number_at(tokens, start, 1, 2)
  second = try number_at(tokens, start + 2, 1, 2)
  full_year = number_at(tokens, start + 4, 4, 4)
  year = try (full_year else short_year_at(tokens, start + 4))

  month_first = calendar_date(year, first, second)
  day_first = calendar_date(year, second, first)
  date: WrittenDate = match order {
    some(:month_first) => month_first
    some(:day_first) => day_first
    none if full_year is none => :ambiguous  // The year could come first, too.
    none if month_first is :impossible => day_first
    none if day_first is :impossible or first == second => month_first
    none => :ambiguous
  }

  FoundDate { start, end: start + 5, date }
}

// "20270305", or SWIFT's "//20270305170000" with any zone after it. Other numbers of eight digits
// are more likely to be references.
fn compact(tokens: [Token], start: Int) -> FoundDate? {
  has_time = has_at(tokens, start - 1, ["/"]) and tokens[start].text.size == 14
  digits = try if has_time {
    tokens[start].text[..8].to_int()
  } else {
    number_at(tokens, start, 8, 8)
  }

  if not tokens[start].text.starts_with("20") { return none }

  var end = start + 1
  while has_time and is_joined_at(tokens, end) and is_part_of_zone(tokens[end]) { end += 1 }
  FoundDate { start, end, date: calendar_date(digits / 10_000, digits / 100 % 100, digits % 100) }
}

fn is_part_of_zone(token: Token) -> Bool { token.kind is not :stop and token.text.size <= 4 }

// "8 3 2027", "8 / 3 / 2027" or "2027 3 8". These may be three numbers, so they aren't read.
fn spaced_digits(tokens: [Token], start: Int) -> FoundDate? {
  step = if has_at(tokens, start + 1, separators) { 2 } else { 1 }
  last = start + 2 * step
  is_year_last = is_year_at(tokens, last) and day_number_at(tokens, start) is not none
  is_year_first = is_year_at(tokens, start) and day_number_at(tokens, last) is not none
  if not (is_year_last or is_year_first) or number_at(tokens, start + step, 1, 2) is none {
    return none
  }

  is_even = step == 1 or tokens[start + 1].text == tokens[start + 3].text
  is_one_line = not tokens[start + 1..last + 1].any(token => token.starts_line())
  begins_date = has_three_parts(tokens, last) or day_then_month(tokens, last) is not none
  if not is_even or not is_one_line or begins_date { return none }
  FoundDate { start, end: last + 1, date: :unreadable }
}

fn is_year_at(tokens: [Token], at: Int) -> Bool { number_at(tokens, at, 4, 4) is some(1900..=2199) }

// "was 3/1". Elsewhere, such digits are more likely to be a fraction.
fn former_date(tokens: [Token], start: Int) -> FoundDate? {
  is_date = has_at(tokens, start - 1, ["was", "previously", "formerly", "originally"])
    and has_at(tokens, start + 1, ["/"])
    and number_at(tokens, start + 2, 1, 2) is not none
  if is_date { FoundDate { start, end: start + 3, date: :unreadable } } else { none }
}

// Returns the end of "3/8" or "8th". Before a word, those are a fraction or a place in a series.
pub fn shortened_date_end(tokens: [Token], start: Int) -> Int? {
  first = try number_at(tokens, start, 1, 2)
  if first == 24 and has_at(tokens, start + 2, ["7"]) { return none }  // "open 24/7"

  end = if has_at(tokens, start + 1, ordinal_endings) {
    start + 2
  } else if has_at(tokens, start + 1, ["/"]) and number_at(tokens, start + 2, 1, 2) is not none {
    start + 3
  } else {
    return none
  }

  next = tokens.get(end) else return end
  if next.is_punctuation() or next.starts_line() or next.text == "instead" { end } else { none }
}

// Whether three parts begin at `start`, with the same separator between them and no spaces.
fn has_three_parts(tokens: [Token], start: Int) -> Bool {
  start + 5 <= tokens.size
    and tokens[start + 1].is_one_of(separators)
    and tokens[start + 3].text == tokens[start + 1].text
    and tokens[start + 1..start + 5].all(token => token.gap is :joined)
}

// Returns the position after `tokens[at]` if it's one of `texts`, and doesn't end a sentence.
fn skip(tokens: [Token], at: Int, texts: [Str]) -> Int {
  if has_at(tokens, at, texts) and tokens[at].kind is not :stop { at + 1 } else { at }
}

fn number_at(tokens: [Token], at: Int, min_digits: Int, max_digits: Int) -> Int? {
  token = try tokens.get(at)
  if token.kind is :digits and min_digits <= token.text.size <= max_digits {
    token.text.to_int()
  } else {
    none
  }
}

// Neither number of "1-for-10" is a day.
fn day_number_at(tokens: [Token], at: Int) -> Int? {
  is_first_part = has_at(tokens, at + 1, ["-"])
    and has_at(tokens, at + 2, ["for"])
    and is_joined_at(tokens, at + 2)
  is_second_part =
    has_at(tokens, at - 2, ["for"]) and has_at(tokens, at - 1, ["-"]) and is_joined_at(tokens, at)
  if is_first_part or is_second_part { none } else { number_at(tokens, at, 1, 2) }
}

// The digits of "1700 GMT", "2000 hrs" and "1000 shares" aren't years.
fn full_year_at(tokens: [Token], at: Int) -> Int? {
  year = try number_at(tokens, at, 4, 4)
  has_unit = tokens.get(at + 1) is some(next) and next.kind is :word and not next.starts_line()
  is_something_else = tokens[at].gap is :paragraph
    or has_at(tokens, at + 1, ["hrs", "hours"])
    or (has_unit and not 2000 <= year <= 2099)
  if is_something_else { none } else { year }
}

fn short_year_at(tokens: [Token], at: Int) -> Int? {
  number_at(tokens, at, 2, 2).map(year => 2000 + year)
}

fn month_at(tokens: [Token], at: Int) -> Int? {
  match (try tokens.get(at)).text {
    "january" | "jan" => 1
    "february" | "feb" => 2
    "march" | "mar" => 3
    "april" | "apr" => 4
    "may" => 5
    "june" | "jun" => 6
    "july" | "jul" => 7
    "august" | "aug" => 8
    "september" | "sept" | "sep" => 9
    "october" | "oct" => 10
    "november" | "nov" => 11
    "december" | "dec" => 12
    else => none
  }
}
