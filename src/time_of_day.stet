// Recognizes a time of day, for the three readers that have to pass over one. They don't all know
// the same words, and that changes their answers, so `scope_of` says which of them knows each.
import ./tokens { Token, has_at, is_joined_at }

type Scope =
  | everywhere              // before any date, and after "17:30", which then isn't a ratio
  | before_any_date         // between a role's label, or "effective", and its date
  | before_effective_dates  // only between "effective" and its date

// A new zone goes here, on the first line unless it may also be an everyday word or a ticker.
fn scope_of(word: Str) -> Scope? {
  match word {
    "et" | "est" | "edt" | "gmt" | "bst" | "cet" | "utc" => :everywhere
    "am" | "pm" => :everywhere
    "eastern" | "central" | "pacific" | "standard" | "daylight" => :before_any_date
    "new" | "york" | "city" | "london" | "local" => :before_any_date
    "a" | "p" | "m" | "time" => :before_any_date
    "mountain" | "ct" | "cst" | "cdt" | "mt" | "mst" | "mdt" => :before_effective_dates
    "pt" | "pst" | "pdt" | "cest" | "aest" | "aedt" => :before_effective_dates
    "hkt" | "jst" | "sgt" | "u" | "s" | "us" | "uk" => :before_effective_dates
    "noon" | "midnight" | "o" | "clock" | "hrs" | "hours" => :before_effective_dates
    else => none
  }
}

// Whether the word is part of a time that may come between any label and its date.
pub fn may_precede_date(word: Str) -> Bool {
  scope_of(word) is some(:everywhere | :before_any_date)
}

// Before an effective date, these make a time of digits with no colon, as in "1700 GMT".
const bare_hour_endings: [Str] = ["noon", "midnight", "o", "hrs", "hours", "gmt", "utc", "cet"]

// Whether `tokens[at]` is part of a time in one of the further ways that "effective" allows.
pub fn may_precede_effective_date(tokens: [Token], at: Int) -> Bool {
  token = tokens[at]
  scope_of(token.text) == :before_effective_dates
    or (token.kind is :word and has_at(tokens, at + 1, ["time"]))  // Toronto time
    or (token.kind is :digits and has_at(tokens, at + 1, bare_hour_endings))
}

// Whether "ET", "p.m." or "London time" begins at `at`, so that two numbers before it are a time.
pub fn has_ending_at(tokens: [Token], at: Int) -> Bool {
  first = tokens.get(at) else return false
  scope_of(first.text) == :everywhere
    or has_at(tokens, at + 2, ["m"])
    or names_local_time(tokens[at..].first_items(3))
}

// "London time" or "New York time", but not "at that time"
fn names_local_time(words: [Token]) -> Bool {
  time_at = words.find_where(word => word.text == "time") else return false
  place = words[..time_at]
  not place.is_empty()
    and words[time_at].gap is not :paragraph
    and place.all(word => word.kind is :word and not word.starts_line())
    and not place.any(word => word.is_one_of(["at", "the", "this", "that", "effective", "split"]))
}

const meridiems: [Str] = ["a", "p", "am", "pm"]

// Whether `tokens[at]` is the hour or the minutes of a time of day.
pub fn is_clock_part(tokens: [Token], at: Int) -> Bool {
  tokens[at].kind is :digits
    and tokens[at].text.size <= 2
    and (has_at(tokens, at + 1, meridiems)
      or is_clock_mark(tokens, at + 1)
      or is_clock_mark(tokens, at - 1))
}

// Whether `tokens[at]` is the mark in "17:00" or "8.00 a.m."
pub fn is_clock_mark(tokens: [Token], at: Int) -> Bool {
  (has_at(tokens, at, [":"]) or (has_at(tokens, at, ["."]) and has_at(tokens, at + 2, meridiems)))
    and at > 0
    and is_joined_at(tokens, at)
    and is_joined_at(tokens, at + 1)
    and tokens[at - 1].kind is :digits
    and tokens[at + 1].kind is :digits
}
