// Works out which role each date in a text plays.
import ./between { Between }
import ./dates { FoundDate, WrittenDate }
import ./events { Role }
import ./phrases { Found }
import ./tokens { Token, has_at }

// A date that a notice gives for a role. If it isn't certain, it only stands near the role's label.
pub data Mention { role: Role, date: WrittenDate, spelling: Text, is_certain: Bool }

pub fn mentions(tokens: [Token], phrases: [Found], dates: [FoundDate]) -> List<Mention> {
  var linker = Linker { tokens, anchors: anchors(phrases, dates) }
  linker.link_labels()
  take linker.mentions
}

// A label or a date, which covers `tokens[start..end]`.
type Anchor { start: Int, end: Int, kind: AnchorKind, link: Link = :unlinked }
type AnchorKind = label(Role?) | date(WrittenDate)

// `forward` links a label to a date after it, and `backward` to one before it.
type Link = unlinked | forward | backward

// Returns the labels and dates in order. Of two that overlap, the first is kept, so the headings
// "Record Date  Payable Date" don't also give "date payable".
fn anchors(phrases: [Found], dates: [FoundDate]) -> List<Anchor> {
  var all =
    dates.map(found => Anchor { start: found.start, end: found.end, kind: :date(found.date) })
  for found in phrases {
    if found.meaning is :label(role) {
      all.push(Anchor { start: found.start, end: found.end, kind: :label(role) })
    }
  }

  all.sort_by_int(anchor => anchor.start)
  var kept = List<Anchor>()
  for anchor in all {
    if not (kept.last() is some(last) and anchor.start < last.end) { kept.push(anchor) }
  }

  kept
}

type Linker { tokens: [Token], anchors: List<Anchor>, mentions: List<Mention> = [] }

// Returns the text between an anchor and the one before it. `at` may be one past the last anchor.
fn Linker.before(self, at: Int) -> Between {
  start = if at == 0 { 0 } else { @anchors[at - 1].end }
  end = if at == @anchors.size { @tokens.size } else { @anchors[at].start }
  Between.of(@tokens, start, end)
}

fn Linker.is_date(self, at: Int) -> Bool { @anchors.get(at)?.kind is some(:date(_)) }

fn Linker.role(self, at: Int) -> Role? {
  if @anchors[at].kind is :label(role) { role } else { none }
}

// Whether an anchor is a label like "record date", and not one like "payable".
fn Linker.is_noun(self, at: Int) -> Bool {
  anchor = @anchors.get(at) else return false
  words = @tokens[anchor.start..anchor.end]
  anchor.kind is :label(_)
    and (words.any(word => word.is_one_of(["exdate", "paydate"]))
      or (words.size > 1 and words.any(word => word.is_one_of(["date", "dates", "day"]))))
}

fn Linker.is_caption(self, at: Int) -> Bool { has_at(@tokens, @anchors[at].end, [":"]) }

fn Linker.mention(edit self, role: Role, at: Int, is_certain: Bool) {
  anchor = @anchors[at]
  :date(date) = anchor.kind else panic("only dates are mentioned")
  spelling = tokens.spell(@tokens[anchor.start..anchor.end])
  @mentions.push(Mention { role, date, spelling, is_certain })
}

fn Linker.link(edit self, label: Int, date: Int) {
  link: Link = if label < date { :forward } else { :backward }
  @anchors[label].link = link
  @anchors[date].link = link
  if @role(label) is some(role) { @mention(role, date, is_certain: true) }
}

// Links each label to the date that it plainly names, if there is one.
fn Linker.link_labels(edit self) {
  var at = 0
  while at < @anchors.size {
    if @is_date(at) {
      at += 1
    } else if @names_date_before(at) {
      @link(at, at - 1)
      at += 1
    } else {
      at = @link_list(at)
    }
  }
}

const naming_words: [Str] = [
  "as", "is", "will", "shall", "be", "has", "been", "set", "fixed", "the",
]

fn Linker.names_date_before(self, label: Int) -> Bool {
  if not @is_date(label - 1) or not @is_noun(label) or @is_caption(label) { return false }
  text = @before(label)
  if text.ends_sentence() { return false }

  // March 5, 2027 (the "Record Date")
  end = @anchors[label].end
  is_bracketed = text.has(["("])
    and has_at(@tokens, if has_at(@tokens, end, ["\""]) { end + 1 } else { end }, [")"])
  if is_bracketed and text.tokens.all(token => token.kind is :mark or token.text == "the") {
    return true
  }

  // March 5, 2027 - Record date
  if text.is_only_marks() {
    return @anchors[label - 1].link is :unlinked
      and not text.has_line_break
      and not text.has([",", ";"])
  }

  // fixed March 5, 2027 as the record date
  text.has(["as", "is", "be"]) and text.tokens.all(token => token.is_one_of(naming_words))
}

// Links the list of labels that begins at `first` to the list of dates after it, and returns where
// the labels end. Most lists have one item, but a table's headings have several.
fn Linker.link_list(edit self, first: Int) -> Int {
  var end = first + 1
  while @is_noun(end - 1) and @is_noun(end) and @before(end).is_list_separator() { end += 1 }
  if not @is_date(end) or not @leads_to_date(end - 1) { return end }

  var date_count = 1
  while @is_date(end + date_count) and @before(end + date_count).is_list_separator() {
    date_count += 1
  }

  if date_count == end - first {
    for label in first..end { @link(label, end + label - first) }
  } else if end - first == 1 or (date_count == 1 and @share_one_date(first, end)) {
    for label in first..end { @link(label, end) }
  }

  end
}

fn Linker.leads_to_date(self, label: Int) -> Bool {
  text = @before(label + 1)
  text.is_lead_in(follows_noun: @is_noun(label))
    or (@is_noun(label) and text.is_qualifier("for", ["is", "be", "was", ":"]))
    or (@role(label) == :record and text.is_qualifier("of", ["as", "business"]))
}

// "The ex-date and record date is", but not two headings above one date and one blank cell.
fn Linker.share_one_date(self, first: Int, end: Int) -> Bool {
  for label in first + 1..end {
    if @role(label) != @role(label - 1) and not @before(label).has(["and", "&", "/"]) {
      return false
    }
  }

  true
}
