// Judges how the text between two things, such as a label and a date, connects them.
import ./time_of_day { is_clock_mark, is_clock_part }
import ./tokens { Token, has_at }

// The tokens between two things, and the breaks that come before any of them or the second thing.
pub data Between { tokens: [Token], has_line_break: Bool, has_paragraph_break: Bool }

pub fn Between.of(all: [Token], start: Int, end: Int) -> Between {
  with_next = all[start..min(end + 1, all.size)]
  Between {
    tokens: all[start..end],
    has_line_break: with_next.any(token => token.starts_line()),
    has_paragraph_break: with_next.any(token => token.gap is :paragraph),
  }
}

pub fn Between.has(self, texts: [Str]) -> Bool { @tokens.any(token => token.is_one_of(texts)) }
pub fn Between.has_stop(self) -> Bool { @tokens.any(token => token.kind is :stop) }
pub fn Between.is_only_marks(self) -> Bool { @tokens.all(token => token.kind is :mark) }

// Whether a new line begins, and not just a paragraph in a table's cell. HTML gives each cell a bar
// on both sides, so a new row begins at the second bar of a pair.
pub fn Between.has_row_break(self) -> Bool {
  bars = @tokens.filter(token => token.text == "|")
  if bars.is_empty() or bars.size % 2 == 1 { return @has_line_break }
  bars.chunks(2).any(pair => pair[1].starts_line())
}

// Marks alone never end a sentence, so a value can be a paragraph below its caption.
pub fn Between.ends_sentence(self) -> Bool {
  @has_stop() or (@has_paragraph_break and not @is_only_marks())
}

pub fn Between.first_sentence(self) -> Between {
  end = @tokens.find_where(token => token.kind is :stop or token.gap is :paragraph)
  Between.of(@tokens, 0, end else @tokens.size)
}

// Whether the two things are items of one list, or cells of one table.
pub fn Between.is_list_separator(self) -> Bool {
  @tokens.all(
    token => token.is_one_of(["and", "the"]) or (token.kind is :mark and token.text != ":")
  )
}

pub const weekdays: [Str] = [
  "monday", "tuesday", "wednesday", "thursday", "friday", "saturday", "sunday", "mon", "tue", "wed",
  "thu", "fri",
]

// These may only follow a label that's a noun, as in "the record date has been set for".
const copulas: [Str] = [
  "is", "are", "was", "will", "shall", "be", "has", "been", "set", "fixed", "for", "now",
  "remains", "currently", "expected", "anticipated", "scheduled",
]

// Whether the text does nothing but lead from a label to its date.
pub fn Between.is_lead_in(self, follows_noun: Bool) -> Bool {
  if @ends_sentence() { return false }

  var is_first_word = true
  for at, token in @tokens {
    if token.kind is :mark { continue }

    // In "on the record date, on March 20 you'll get", the comma starts another clause.
    if is_first_word and has_at(@tokens, at - 1, [",", ";", ")"]) { return false }
    is_first_word = false

    is_copula = token.is_one_of(copulas) or (token.text == "to" and has_at(@tokens, at + 1, ["be"]))
    if not (is_lead_word(@tokens, at) or (follows_noun and is_copula)) { return false }
  }

  true
}

// Whether `tokens[at]` may come between any label and its date, as in "payable in cash on or
// about".
pub fn is_lead_word(tokens: [Token], at: Int) -> Bool {
  if tokens[at].kind is :digits { return is_clock_part(tokens, at) }

  match tokens[at].text {
    "on" | "at" | "as" | "of" | "the" | "or" | "about" | "in" | "cash" | "from" | "close" => true
    "business" | "open" | "opens" | "opening" | "start" | "starting" | "beginning" => true
    "commencing" | "when" | "market" | "markets" | "trading" => true
    else => time_of_day.may_precede_date(tokens[at].text) or tokens[at].is_one_of(weekdays)
  }
}

// Whether the text is one clause that qualifies a label, and then leads to its date. It begins with
// `first`, and ends as a caption does or with one of `endings`, as in "for the dividend is".
pub fn Between.is_qualifier(self, first: Str, endings: [Str]) -> Bool {
  if @ends_sentence() or not has_at(@tokens, 0, [first]) { return false }
  last = caption_end(@tokens)
    else @tokens.find_last_where(token => token.is_one_of(endings))
    else return false
  clause = Between { ..self, tokens: @tokens[..last] }
  rest = Between { ..self, tokens: @tokens[last + 1..] }
  not clause.has([",", ";", "and", "but", "not"]) and rest.is_lead_in(follows_noun: true)
}

// Returns the position of the first colon, table bar or row of dots.
fn caption_end(tokens: [Token]) -> Int? {
  for at, token in tokens {
    is_row_of_dots = token.text == "." and has_at(tokens, at + 1, ["."])
    if is_row_of_dots or (token.is_one_of([":", "|"]) and not is_clock_mark(tokens, at)) {
      return at
    }
  }

  none
}

// Returns the position of the first digits that aren't part of a time of day.
pub fn find_number(tokens: [Token]) -> Int? {
  for at, token in tokens {
    if token.kind is :digits and not is_clock_part(tokens, at) { return at }
  }

  none
}
