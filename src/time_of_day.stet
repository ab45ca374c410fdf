// Recognizes a time of day, for the three readers that have to pass over one. They don't all know
// the same words, and that changes their answers, so `scope_of` says which of them knows each.
import ./tokens { Token, has_at, is_joined_at }

type Scope =
  | everywhere              // before any date, and after "17:30", which then isn't a ratio
  | before_any_date         // between a role's label, or "effective", and its date
  | before_effective_dates  // Before a role's date, such a word sends the notice to review.

// A new zone goes here, on the first line unless it may also be an everyday word or a ticker.
table scope_of(word: Str) -> Scope? {
  "et" or "est" or "edt" or "gmt" or "bst" or "cet" or "utc" => :everywhere
  "am" or "pm"                => :everywhere
  "eastern" or "central" or "pacific" or "standard" or "daylight" => :before_any_date
  "new" or "york" or "city" or "london" or "local" => :before_any_date
  "a" or "p" or "m" or "time" => :before_any_date
  "mountain" or "ct" or "cst" or "cdt" or "mt" or "mst" or "mdt" => :before_effective_dates
  "pt" or "pst" or "pdt" or "cest" or "aest" or "aedt" => :before_effective_dates
  "hkt" or "jst" or "sgt" or "u" or "s" or "us" or "uk" => :before_effective_dates
  "noon" or "midnight" or "o" or "clock" or "hrs" or "hours" => :before_effective_dates
  else                        => none
}

// Whether `tokens[at]` is part of a time that may come between any label and its date.
pub fn may_precede_date(tokens: [Token], at: Int) -> Bool {
  scope_of(tokens[at].text) is some(:everywhere | :before_any_date) or is_clock_part(tokens, at)
}

// Before an effective date, these make a time of digits with no colon, as in "1700 GMT".
const bare_hour_endings: [Str] = ["noon", "midnight", "o", "hrs", "hours", "gmt", "utc", "cet"]

// Whether `tokens[at]` is part of a time in one of the further ways that "effective" allows.
pub fn may_precede_effective_date(tokens: [Token], at: Int) -> Bool {
  token = tokens[at]
  scope_of(token.text) == :before_effective_dates
    or (token.kind is :word and has_at(tokens, at + 1, ["time"]))  // Toronto time
    or (token.kind is :digits and has_at(tokens, at + 1, bare_hour_endings))
}

// Whether "ET", "p.m." or "London time" begins at `at`, so that two numbers before it are a time.
pub fn has_ending_at(tokens: [Token], at: Int) -> Bool {
  first = tokens.get(at) else return false
  scope_of(first.text) == :everywhere
    or has_at(tokens, at + 2, ["m"])
    or names_local_time(tokens[at..].first_items(3))
}

// "London time" or "New York time", but not "at that time"
fn names_local_time(words: [Token]) -> Bool {
  time_at = words.find_where(word => word.text == "time") else return false
  place = words[..time_at]
  not place.is_empty()
    and words[time_at].gap is not :paragraph
    and place.all(word => word.kind is :word and not word.starts_line())
    and not place.any(word => word.is_one_of(["at", "the", "this", "that", "effective", "split"]))
}

const meridiems: [Str] = ["a", "p", "am", "pm"]

// Whether `tokens[at]` is the hour or the minutes of a time of day.
pub fn is_clock_part(tokens: [Token], at: Int) -> Bool {
  tokens[at].kind is :digits
    and tokens[at].text.size <= 2
    and (has_at(tokens, at + 1, meridiems)
      or is_clock_mark(tokens, at + 1)
      or is_clock_mark(tokens, at - 1))
}

// Whether `tokens[at]` is the mark in "17:00" or "8.00 a.m."
pub fn is_clock_mark(tokens: [Token], at: Int) -> Bool {
  (has_at(tokens, at, [":"]) or (has_at(tokens, at, ["."]) and has_at(tokens, at + 2, meridiems)))
    and at > 0
    and is_joined_at(tokens, at)
    and is_joined_at(tokens, at + 1)
    and tokens[at - 1].kind is :digits
    and tokens[at + 1].kind is :digits
}
