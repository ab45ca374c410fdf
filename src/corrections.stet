// Finds the dates that a text gives as corrections without saying what they're for. The date that
// one replaces may be anywhere in the notice, so no role is guessed for it.
part correction_wording

import ./between { weekdays }
import ./dates { FoundDate, WrittenDate }
import ./grammar
import ./phrases { Found, covering }
import ./tokens { Token, has_at, spell, starts_sentence }

pub data Correction { date: WrittenDate, spelling: Text }

pub fn find_all(tokens: [Token], phrases: [Found], written: [FoundDate]) -> List<Correction> {
  has_marker = tokens.any(token => token.text.starts_with("corr") or token.text.starts_with("erra"))
  var found = List<Correction>(), last_end = 0
  for date in written {
    add_shortened(tokens, phrases, last_end, date.start, edit found)
    place = Place { tokens, phrases, last_end, start: date.start, end: date.end }
    is_marked = has_marker and place.is_under_marker() and not place.is_date_of_notice()
    if (is_marked or place.plainly_corrects()) and not place.is_labeled() {
      found.push(Correction { date: date.date, spelling: spell(tokens[date.start..date.end]) })
    }

    last_end = date.end
  }

  add_shortened(tokens, phrases, last_end, tokens.size, edit found)
  found
}

// "3/8" and "the 8th" are often something else, so they count only in the plainest wordings.
fn add_shortened(
  tokens: [Token],
  phrases: [Found],
  last_end: Int,
  limit: Int,
  edit found: List<Correction>,
) {
  for start in last_end..limit {
    if tokens[start].kind is not :digits { continue }
    end = dates.shortened_date_end(tokens, start) else continue
    place = Place { tokens, phrases, last_end, start, end }
    if (place.plainly_corrects() or follows_marker(tokens, place.lead() + 1))
        and not place.is_labeled() {
      found.push(Correction { date: :unreadable, spelling: spell(tokens[start..end]) })
    }
  }
}

// The date `tokens[start..end]`. The one before it ends at `last_end`.
type Place { tokens: [Token], phrases: [Found], last_end: Int, start: Int, end: Int }

// The text before a date is read this far, so that a long one doesn't take quadratic time.
const reach = 80

fn Place.has(self, at: Int, texts: [Str]) -> Bool { has_at(@tokens, at, texts) }

// Returns the position of the word that leads to the date, as "be" does in "be on Monday, March 8".
fn Place.lead(self) -> Int {
  var at = @start - 1
  if @has(at, [","]) and @has(at - 1, weekdays) { at -= 1 }
  if @has(at, weekdays) { at -= 1 }
  if @has(at, ["the"]) { at -= 1 }
  if @has(at, ["on"]) { at - 1 } else { at }
}

// Returns the last `count` tokens of the date's sentence before `end`, at most.
fn Place.before(self, end: Int, count: Int) -> [Token] {
  var start = end
  while end - start < count and not starts_sentence(@tokens, start) { start -= 1 }
  @tokens[start..end]
}

// Whether the date is in a paragraph that's marked as a correction.
fn Place.is_under_marker(self) -> Bool {
  for at in reverse max(@start - reach, 0)..=@start {
    if is_marker(@tokens, at) { return true }
    if @tokens[at].gap is :paragraph { return follows_marker(@tokens, at) }
  }

  false
}

// "our notice of February 1" or "On February 1, Bob wrote:"
fn Place.is_date_of_notice(self) -> Bool {
  lead = @lead()
  is_quoted = @tokens[@end..].first_items(25).any(word => word.text == "wrote")
  (@has(lead, ["of"]) and not @has(lead - 1, ["date", "dt"]))
    or @has(lead, ["from", "since", "issued", "published", "released", "stated"])
    or (@has(lead + 1, ["on"]) and is_quoted)
}

// "Correction:" or "a correction to", but not "a market correction"
fn is_marker(tokens: [Token], at: Int) -> Bool {
  match tokens[at].text {
    "correction" | "erratum" | "corrigendum" => has_at(tokens, at + 1, [":", "-"])
      or tokens[at].starts_line()
      or tokens[at - 1].is_punctuation()
      or (has_at(tokens, at - 1, ["a", "this"]) and not has_at(tokens, at + 1, ["in"]))
    "corrections" | "corrected" | "errata" => has_at(tokens, at + 1, [":"])
    else => false
  }
}

// Whether only marks come between a marker and `tokens[at]`.
fn follows_marker(tokens: [Token], at: Int) -> Bool {
  tokens[..at].find_last_where(token => not token.is_punctuation()) is some(word)
    and is_marker(tokens, word)
}

// Whether the date's own statement says what it's for, as in "the meeting has been moved to".
fn Place.is_labeled(self) -> Bool {
  from = if @lead() == @last_end { 0 } else { @last_end }  // "from March 5 to March 8"
  may_be_fraction = @end == @start + 3 and @has(@start + 1, ["/"])
  for at in reverse max(@start - reach, from)..@start {
    if starts_sentence(@tokens, at + 1) or is_marker(@tokens, at) { break }
    if at + 1 < @start and grammar.starts_new_line(@tokens, at + 1) { break }
    if may_be_fraction and @has(at, ["ratio", "factor"]) { return true }

    phrase = covering(@phrases, at) else continue

    // A quoted header has a "Date:" of its own.
    is_heading = @tokens[at].starts_line() and @has(at + 1, [":"]) and not @has(at - 1, [":"])
    is_just_date = phrase.end == phrase.start + 1 and @has(at, ["date", "dt"]) and not is_heading
    if phrase.meaning is :label(_) | :caption(none) and not is_just_date { return true }
  }

  false
}
