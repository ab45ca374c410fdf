// Keeps a timetable's dates with their own lines, and a table's with their own columns.
part of roles

// These don't change what a label after them means, as in "Shares go ex-dividend".
const plain_words: [Str] = [
  "the", "dividend", "distribution", "cash", "final", "interim", "expected", "share", "shares",
  "stock", "go", "goes", "trade", "trades", "holders", "shareholders", "is", "will",
]

const entry_marks: [Str] = ["-", ":", "|", ".", "("]

fn is_filler(tokens: [Token], at: Int) -> Bool {
  tokens[at].kind is :mark or between.is_lead_word(tokens, at)
}

// Whether the date at `start` begins a line, a cell or an item of a list.
fn opens_entry(tokens: [Token], start: Int) -> Bool {
  for at in reverse max(start - 10, 0)..=start {
    if tokens[at].starts_line()
        or tokens[at - 1].kind is :stop
        or has_at(tokens, at - 1, [";", ",", ":", "|"]) {
      return true
    }

    if not is_filler(tokens, at - 1) { break }
  }

  false
}

// One word can be a label at the end of an entry, as in "19 March 2027 - Paid".
fn bare_label_after(tokens: [Token], date: FoundDate) -> Anchor? {
  if not opens_entry(tokens, date.start) { return none }

  var start = date.end
  while start < tokens.size and (is_filler(tokens, start) or has_at(tokens, start, plain_words)) {
    start += 1
  }

  role: Role = match (try tokens.get(start)).text {
    "announced" | "announcement" | "declared" | "declaration" => :announcement
    "ex" => :ex
    "record" => :record
    "payment" | "paid" => :payment
    else => return none
  }

  ends_entry =
    tokens.get(start + 1) is not some(next) or next.starts_line() or next.text is "|" | "."
  if not ends_entry or Between.of(tokens, date.end, start).has_row_break() { return none }
  Anchor { start, end: start + 1, kind: :label(Roles { first: role }) }
}

// Whether an anchor is on the line of the date before it, or in the next cell of its row.
fn Linker.shares_row(self, at: Int) -> Bool {
  text = @before(at)
  not text.has_line_break or (@before(at - 1).has(["|"]) and not text.has_row_break())
}

// Whether a mark sets the date apart from words that follow it, as in "4 March 2027 - Meeting".
fn Linker.is_set_apart(self, date: Int) -> Bool {
  start = @anchors[date].end
  limit = start + @before(date + 1).tokens.size
  var end = start
  while end < limit and is_filler(@tokens, end) and not @tokens[end].starts_line() { end += 1 }
  goes_on = @tokens[end..].first_where(token => token.kind is not :mark)?.kind == :word
  goes_on and Between.of(@tokens, start, end).has(entry_marks)
}

// Whether the anchor is a date that's followed by what it's for.
fn Linker.is_entry(self, date: Int) -> Bool {
  @is_date(date)
    and opens_entry(@tokens, @anchors[date].start)
    and (@is_set_apart(date) or @is_plain_label(date + 1))
}

// Whether the anchor is a label, and is all that its entry says of the date before it.
fn Linker.is_plain_label(self, at: Int) -> Bool {
  if at == @anchors.size or @is_date(at) or @is_caption(at) or not @shares_row(at) { return false }

  for word in @anchors[at - 1].end..@anchors[at].start {
    if not (is_filler(@tokens, word) or has_at(@tokens, word, plain_words)) { return false }
  }

  // A sentence may be wrapped as "February 1, 2027, payable" and "to holders of record".
  end = @anchors[at].end
  next = @tokens.get(end) else return true
  if @is_set_apart(at - 1) { return next.is_punctuation() or next.starts_line() }
  next.starts_line()
    and (not next.is_one_of(["to", "in", "on"]) or has_at(@tokens, end + 1, ["be"]))
}

// Whether the anchor is a date, and the label after it is its own and not the next date's.
fn Linker.has_own_label(self, date: Int) -> Bool {
  label = date + 1
  if not (@is_date(date) and @is_plain_label(label) and @is_entry(date)) { return false }
  if not @is_date(label + 1) or not @leads_to_date(label) { return true }

  text = @before(label + 1)
  (text.has_row_break() or text.has([",", ";"])) and @is_entry(label + 1)
}

// Whether a label is in an entry, and another entry is above or below it.
fn Linker.is_in_timetable(self, label: Int) -> Bool {
  if not (@is_date(label - 1) and @shares_row(label) and @is_entry(label - 1)) { return false }

  follows_entry = label >= 2 and @anchors[label - 2].link is :backward
  follows_entry or (@is_entry(label + 1) and @before(label + 1).has_row_break())
}

fn has_words(text: Between) -> Bool {
  text.tokens.any(token => token.kind is :word and not token.is_one_of(between.weekdays))
}

// Whether the date after a label begins the next entry, as it does below "TBC - Record date".
fn Linker.is_next_entry(self, label: Int) -> Bool {
  text = @before(label + 1)
  if not text.has_row_break() { return false }

  has_own_date = @is_entry(label + 1) and @is_in_timetable(label) and @is_unlinked(label - 1)
  has_own_date or (not has_words(text) and @has_own_label(label + 1))
}

// Labels that may be a table's headings, the anchors `first..end`, with the dates `end..dates_end`
// below them. `word_at` is the position of the last token before them that isn't a mark.
type Headings { first: Int, end: Int, dates_end: Int, word_at: Int }

// Whether the labels `first..end` may not be the table's first headings, so that the dates
// `end..dates_end` may be those of other columns.
fn Linker.follows_other_heading(self, first: Int, end: Int, dates_end: Int) -> Bool {
  below = @before(end)
  if not below.has_line_break { return false }

  start = @anchors[first].start
  word_at = @tokens[..start].find_last_where(token => token.kind is not :mark) else return false
  edge = Between.of(@tokens, word_at + 1, start)
  if has_at(@tokens, start - 1, ["|"]) and has_cell_to_left(edge, below) { return true }

  is_sentence_or_caption = has_words(below) or @is_caption(end - 1) or edge.has([":"])
  if is_sentence_or_caption { return false }

  headings = Headings { first, end, dates_end, word_at }
  if edge.has_line_break { @has_heading_above(headings) } else { @has_heading_to_left(headings) }
}

// Cells with bars between them. `edge` leads from the last word to the labels, and `below` from
// them to the dates. In HTML, a cell's own paragraph breaks the line without ending the row.
//
//   Mailing      | Record date
//   Feb 15, 2027 | TBD
fn has_cell_to_left(edge: Between, below: Between) -> Bool {
  is_above_cells = below.has(["|"]) and below.has_row_break()
  not edge.has_line_break or (is_above_cells and not edge.has_row_break())
}

// Each cell on a line of its own, with all the headings first.
//
//   Announced
//   Record Date
//   Payment Date
//   Feb 15, 2027
//   Mar 5, 2027
//   Later
fn Linker.has_heading_above(self, headings: Headings) -> Bool {
  has_line_per_cell =
    headings.end - headings.first > 1 and @before(headings.first + 1).has_line_break
  has_line_per_cell and @has_extra_column(headings)
}

// Columns with only spaces between them. Before several labels, any word that isn't plainly part of
// the first may be a heading.
//
//   Approved       Record Date    Payment Date
//   Feb 15, 2027   Mar 5, 2027    Later
fn Linker.has_heading_to_left(self, headings: Headings) -> Bool {
  word = @tokens[headings.word_at]
  may_be_heading = word.kind is :word and not word.is_one_of(plain_words)
  (headings.end - headings.first > 1 and may_be_heading) or @has_extra_column(headings)
}

// Whether the word before the labels opens a line and is known as a heading, or else the dates
// are followed by one more cell.
fn Linker.has_extra_column(self, headings: Headings) -> Bool {
  Headings { first, word_at, dates_end, .. } = headings
  is_label = first > 0 and not @is_date(first - 1) and @anchors[first - 1].end == word_at + 1
  is_heading = is_label or @tokens[word_at].is_one_of(["announced", "declared"])
  (is_heading and @tokens[word_at].starts_line()) or @has_open_cell(dates_end)
}

// Whether the dates that end at the anchor `at` go on with "TBC" or the like.
fn Linker.has_open_cell(self, at: Int) -> Bool {
  text = @before(at).tokens
  start = text.find_where(token => token.kind is not :mark or token.text == "(") else return false
  is_next_row = Between.of(text, 0, start).has_row_break() and not @before(at - 1).has_row_break()
  is_open = has_at(text, start, ["tbc", "tba", "tbd"])
    or (has_at(text, start, ["n"]) and has_at(text, start + 1, ["/"]))
    or (has_at(text, start + 1, ["be"])
      and has_at(text, start + 2, ["confirmed", "announced", "determined", "advised", "decided"]))
  is_open and not is_next_row
}
