// Works out which role each date in a text plays.
//
// A date is certain only where the wording plainly ties it to a label. Any other date near a label
// is still reported, as uncertain, because it may be a second date for that role.
part timetables

import ./between { Between }
import ./corrections
import ./dates { FoundDate, WrittenDate }
import ./events { Role }
import ./phrases { Found }
import ./tokens { Token, has_at }

// A date that a notice gives for a role. If it isn't certain, it only stands near the role's label.
pub data Mention { role: Role, date: WrittenDate, spelling: Text, is_certain: Bool }

pub fn mentions(tokens: [Token], phrases: [Found], dates: [FoundDate]) -> List<Mention> {
  var linker = Linker { tokens, anchors: anchors(tokens, phrases, dates) }
  linker.link_labels()
  linker.mention_dates_after_labels()
  linker.mention_dates_before_labels()
  linker.mention_changed_dates()
  linker.mention_unreadable_dates()
  take linker.mentions
}

// A label or a date, which covers `tokens[start..end]`.
type Anchor { start: Int, end: Int, kind: AnchorKind, link: Link = :unlinked }
type AnchorKind = label(Roles) | date(WrittenDate)

// "Ex/Record Date" is one label with two roles, and "effective date" has none.
type Roles { first: Role? = none, second: Role? = none }

fn Roles.has(self, role: Role) -> Bool { @first == role or @second == role }
fn Roles.is_empty(self) -> Bool { @first is none }

// `forward` links a label to a date after it, and `backward` to one before it.
type Link = unlinked | forward | backward

// Returns the labels and dates in order. Of two that overlap, the first is kept, so the headings
// "Record Date  Payable Date" don't also give "date payable".
fn anchors(tokens: [Token], phrases: [Found], dates: [FoundDate]) -> List<Anchor> {
  var all =
    dates.map(found => Anchor { start: found.start, end: found.end, kind: :date(found.date) })
  for at, found in phrases {
    if phrases.get(at + 1) is some(next) and double_label(tokens, found, next) is some(anchor) {
      all.push(anchor)
    } else if label(tokens, found) is some(anchor) {
      all.push(anchor)
    }
  }

  all.append(dates.filter_map(found => bare_label_after(tokens, found)))
  all.sort_by_int(anchor => anchor.start)
  var kept = List<Anchor>()
  for anchor in all {
    if not (kept.last() is some(last) and anchor.start < last.end) { kept.push(anchor) }
  }

  kept
}

fn label(tokens: [Token], found: Found) -> Anchor? {
  is_plural = tokens[found.end - 1].text == "s" and has_at(tokens, found.end, [")"])  // holder(s)
  end = if is_plural { found.end + 1 } else { found.end }
  is_caption = has_at(tokens, end, [":"])
  first: Role? = match found.meaning {
    :label(_) if is_ticker(tokens, found) => return none
    :label(role) => role
    :caption(role) if is_caption => role
    :lead(role) if is_caption or may_lead_to_date(tokens, end) => role
    else => return none
  }

  Anchor { start: found.start, end, kind: :label(Roles { first }) }
}

// The "DT" of "record date for DT" isn't short for "date".
fn is_ticker(tokens: [Token], found: Found) -> Bool {
  found.end - found.start == 1
    and tokens[found.start].text is "dt" | "dts"
    and has_at(tokens, found.start - 1, ["for", "of", "by", "to", "("])
}

// "on March 5" or "of Acme stock as of March 5", but not "as of that date", which has been given.
fn may_lead_to_date(tokens: [Token], start: Int) -> Bool {
  near = tokens[start..].first_items(10)
  lead = near[..near.find_where(token => token.kind is :digits | :stop) else near.size]
  refers_back = lead.find_where(token => token.is_one_of(["that", "such", "this"])) is some(at)
    and has_at(lead, at + 1, ["date", "dt", "day"])
  is_books = has_at(tokens, start - 1, ["books"])  // "on the books of Acme on"
  is_qualified = has_at(lead, 0, ["of"])
    and lead.any(token => token.text == "as" or (is_books and token.is_one_of(["on", "at"])))
  (has_at(lead, 0, ["on", "at", "as"]) or is_qualified) and not refers_back
}

// "Ex/Record Date" or "ex-dividend and record date", where one "date" serves two phrases.
fn double_label(tokens: [Token], first: Found, second: Found) -> Anchor? {
  :label(some(first_role)) | :caption(some(first_role)) | :lead(first_role) =
    first.meaning else return none
  :label(some(second_role)) | :caption(some(second_role)) = second.meaning else return none
  words = tokens[first.start..first.end]
  is_short_form = (words.any(word => word.text == "ex") and not names_a_date(words))
    or first.meaning == :caption(:record)
  if not is_short_form or second.start < first.end { return none }

  link = tokens[first.end..second.start].filter(token => not token.is_one_of(["-", "."]))
  is_linked = match link.map(token => token.text) {
    ["/" | "&" | "and"] => true
    ["and", "the"] => has_at(tokens, first.start - 1, ["the"])  // not "trade ex-dividend and the"
    else => false
  }

  is_complete = names_a_date(tokens[second.start..second.end]) or has_at(tokens, second.end, [":"])
  if not is_linked or not is_complete { return none }
  roles = Roles { first: first_role, second: second_role }
  Anchor { start: first.start, end: second.end, kind: :label(roles) }
}

// Whether a label's words are like "record date", and not like "payable".
fn names_a_date(words: [Token]) -> Bool {
  words.any(word => word.is_one_of(["exdate", "exdt", "paydate", "paydt"]))
    or words.any(word => word.is_one_of(["anou", "rdte", "xdte", "payd"]))
    or (words.size > 1 and words.any(word => word.is_one_of(["date", "dates", "dt", "dts", "day"])))
}

type Linker { tokens: [Token], anchors: List<Anchor>, mentions: List<Mention> = [] }

// Returns the text between an anchor and the one before it. `at` may be one past the last anchor.
fn Linker.before(self, at: Int) -> Between {
  start = if at == 0 { 0 } else { @anchors[at - 1].end }
  end = if at == @anchors.size { @tokens.size } else { @anchors[at].start }
  Between.of(@tokens, start, end)
}

fn Linker.is_date(self, at: Int) -> Bool { @anchors.get(at)?.kind is some(:date(_)) }

fn Linker.is_unlinked(self, at: Int) -> Bool { @anchors[at].link is :unlinked }

fn Linker.roles(self, at: Int) -> Roles {
  if @anchors[at].kind is :label(roles) { roles } else { Roles {} }
}

fn Linker.is_noun(self, at: Int) -> Bool {
  anchor = @anchors.get(at) else return false
  anchor.kind is :label(_) and names_a_date(@tokens[anchor.start..anchor.end])
}

fn Linker.is_caption(self, at: Int) -> Bool { has_at(@tokens, @anchors[at].end, [":"]) }

fn Linker.mention(edit self, role: Role, at: Int, is_certain: Bool) {
  anchor = @anchors[at]
  :date(date) = anchor.kind else panic("only dates are mentioned")
  spelling = tokens.spell(@tokens[anchor.start..anchor.end])
  @mentions.push(Mention { role, date, spelling, is_certain })
}

fn Linker.mention_each(edit self, roles: Roles, at: Int, is_certain: Bool) {
  for role in Role.all {
    if roles.has(role) { @mention(role, at, is_certain) }
  }
}

fn Linker.link(edit self, label: Int, date: Int) {
  link: Link = if label < date { :forward } else { :backward }
  @anchors[label].link = link
  @anchors[date].link = link
  @mention_each(@roles(label), date, is_certain: true)
}

// Links each label to the date that it plainly names, if there is one.
fn Linker.link_labels(edit self) {
  var at = 0
  while at < @anchors.size {
    if @is_date(at) {
      at += 1
    } else if @names_date_before(at) or (@has_own_label(at - 1) and @is_unlinked(at - 1)) {
      @link(at, at - 1)
      at += 1
    } else {
      at = @link_list(at)
    }
  }
}

const naming_words: [Str] = [
  "as", "is", "will", "shall", "be", "has", "been", "set", "fixed", "the",
]

fn Linker.names_date_before(self, label: Int) -> Bool {
  if not @is_date(label - 1) or not @is_noun(label) or @is_caption(label) { return false }
  text = @before(label)
  if text.ends_sentence() { return false }

  // March 5, 2027 (the "Record Date")
  end = @anchors[label].end
  is_bracketed = text.has(["("])
    and has_at(@tokens, if has_at(@tokens, end, ["\""]) { end + 1 } else { end }, [")"])
  if is_bracketed and text.tokens.all(token => token.kind is :mark or token.text == "the") {
    return true
  }

  // March 5, 2027 - Record date
  if text.is_only_marks() {
    return @anchors[label - 1].link is :unlinked
      and not text.has_line_break
      and not text.has([",", ";"])
  }

  // fixed March 5, 2027 as the record date
  text.has(["as", "is", "be"]) and text.tokens.all(token => token.is_one_of(naming_words))
}

// Links the list of labels that begins at `first` to the list of dates after it, and returns where
// the labels end. Most lists have one item, but a table's headings have several.
fn Linker.link_list(edit self, first: Int) -> Int {
  var end = first + 1
  while @is_noun(end - 1) and @is_noun(end) and @before(end).is_list_separator() { end += 1 }
  if not @is_date(end) or not @leads_to_date(end - 1) { return end }
  if @is_disowned(first) or @is_next_entry(end - 1) { return end }

  var date_count = 1
  while @is_date(end + date_count) and @before(end + date_count).is_list_separator() {
    date_count += 1
  }

  if @follows_other_heading(first, end, end + date_count) { return end }
  if date_count == end - first {
    for label in first..end { @link(label, end + label - first) }
  } else if end - first == 1 or (date_count == 1 and @share_one_date(first, end)) {
    for label in first..end { @link(label, end) }
  }

  end
}

const earlier_words: [Str] = ["previous", "prior", "original", "former", "old", "last"]

// "will not be paid on", "previous record date" or "last year's dividend was paid on"
fn Linker.is_disowned(self, label: Int) -> Bool {
  start = @anchors[label].start
  if @is_noun(label) and @tokens[start].starts_line() { return false }

  var at = start - 1
  is_contraction = has_at(@tokens, at, ["t"]) and has_at(@tokens, at - 1, ["'"])
  if is_contraction or has_at(@tokens, at, ["not", "longer"]) { return true }

  if has_at(@tokens, at, ["dividend"]) { at -= 1 }
  if has_at(@tokens, at, ["s"]) and has_at(@tokens, at - 2, ["year", "quarter"]) { at -= 3 }
  has_at(@tokens, at, earlier_words)
}

fn Linker.leads_to_date(self, label: Int) -> Bool {
  text = @before(label + 1)
  text.is_lead_in(follows_noun: @is_noun(label))
    or (@is_noun(label) and text.is_qualifier("for", ["is", "be", "was"]))
    or (@roles(label).has(:record) and text.is_qualifier("of", ["as", "business"]))
}

// "The ex-date and record date is", but not two headings above one date and one blank cell.
fn Linker.share_one_date(self, first: Int, end: Int) -> Bool {
  for label in first + 1..end {
    if @roles(label) != @roles(label - 1) and not @before(label).has(["and", "&", "/"]) {
      return false
    }
  }

  true
}

// An unlinked date may belong to the last label before it in its sentence that has a date, or to
// any that has none.
fn Linker.mention_dates_after_labels(edit self) {
  var dated = Roles {}, undated = List<Role>()
  for at in 0..@anchors.size {
    text = @before(at)
    is_next_value = @is_date(at) and text.is_only_marks()
    if text.ends_sentence() or (text.has_paragraph_break and not is_next_value) {
      dated = Roles {}
      undated.clear()
    }

    is_linked = @anchors[at].link is not :unlinked
    if not @is_date(at) {
      if is_linked {
        dated = @roles(at)
      } else {
        for role in Role.all {
          if @roles(at).has(role) { undated.push_unique(role) }
        }
      }
    } else if not is_linked and undated.is_empty() and @is_announcement(at, dated.is_empty()) {
      @anchors[at].link = :forward
      @mention(:announcement, at, is_certain: true)
    } else if not is_linked {
      for role in Role.all {
        if dated.has(role) or undated.has(role) { @mention(role, at, is_certain: false) }
      }
    }
  }
}

// The date beside one of these is the announcement date.
const declaring_verbs: [Str] = ["announced", "announces", "declared", "declares"]

// These verbs are too common to be labels, so they only take a date that no label wants.
fn Linker.is_announcement(self, date: Int, may_open_sentence: Bool) -> Bool {
  // declared on February 1, 2027
  start = @anchors[date].start
  verb_at = if has_at(@tokens, start - 1, ["on", ":"]) { start - 2 } else { start - 1 }
  if has_at(@tokens, verb_at, declaring_verbs) { return true }

  // "On February 1, 2027, the Board declared", or "February 1, 2027 -- Acme today announced"
  rest = @before(date + 1).first_sentence()
  opens_sentence = has_at(@tokens, start - 1, ["on"]) and tokens.starts_sentence(@tokens, start - 1)
  may_open_sentence and rest.has(declaring_verbs) and (opens_sentence or rest.has(["today"]))
}

// An unlinked date may also belong to the next label in its sentence.
fn Linker.mention_dates_before_labels(edit self) {
  var ahead = Roles {}
  for at in reverse 0..@anchors.size {
    if not @is_date(at) {
      ahead = if @may_follow_its_date(at) { @roles(at) } else { Roles {} }
    } else if @anchors[at].link is :unlinked {
      @mention_each(ahead, at, is_certain: false)
    }

    if @before(at).ends_sentence() { ahead = Roles {} }
  }
}

fn Linker.may_follow_its_date(self, label: Int) -> Bool {
  if @is_unlinked(label) and @is_in_timetable(label) { return true }
  if @is_caption(label) { return false }
  if @anchors[label].link is not :forward { return @is_noun(label) }
  if not @is_noun(label) and not @before(label).has_line_break { return false }

  // Where dates and labels alternate down the page, each date may be above its label.
  below = @before(label + 1)
  @before(label).is_only_marks() and below.is_only_marks() and below.has_line_break
}

// "It has been changed to March 8" may refer to the label in an earlier sentence.
fn Linker.mention_changed_dates(edit self) {
  var latest = Roles {}
  for at in 0..@anchors.size {
    if not @is_date(at) {
      if not @roles(at).is_empty() { latest = @roles(at) }
    } else if @anchors[at].link is :unlinked {
      is_change = corrections.may_correct(@before(at).tokens, @before(at + 1).tokens)
      if is_change and @before(at).ends_sentence() { @mention_each(latest, at, is_certain: false) }
    }

    if @shortened_date_after(at) is some(spelling) { @mention_unreadable(latest, spelling) }
  }
}

// Finds a date such as "3/8" or "the 8th" that's a correction, or ends the clause of a label that
// has no date.
fn Linker.shortened_date_after(self, anchor: Int) -> Text? {
  text = @before(anchor + 1).tokens
  var is_awaited = @is_noun(anchor)
    and not @roles(anchor).is_empty()
    and @anchors[anchor].link is :unlinked
    and @unreadable_date(anchor) is none
  for at, token in text {
    if token.starts_line() or token.kind is :stop or token.text == "," { is_awaited = false }
    end = dates.shortened_date_end(text, at) else continue
    if is_awaited or corrections.may_correct(text[..at], text[end..]) {
      return tokens.spell(text[at..end])
    }
  }

  none
}

fn Linker.mention_unreadable(edit self, roles: Roles, spelling: Str) {
  for role in Role.all {
    if roles.has(role) {
      @mentions.push(Mention { role, date: :unreadable, spelling, is_certain: true })
    }
  }
}

// Digits where a label's date should be are a date that couldn't be read, such as "3/5".
fn Linker.mention_unreadable_dates(edit self) {
  for at in 0..@anchors.size {
    if @roles(at).is_empty() or @anchors[at].link is not :unlinked { continue }

    if @unreadable_date(at) is some(spelling) { @mention_unreadable(@roles(at), spelling) }
  }
}

fn Linker.unreadable_date(self, label: Int) -> Text? {
  text = @before(label + 1).tokens
  digits_at = try between.find_number(text)
  lead = Between.of(text, 0, digits_at)
  value = text[digits_at..]
  is_beside_noun = @is_noun(label) and lead.is_only_marks() and not lead.has_line_break
  if is_beside_noun and bare_digits(value) is some(digits) { return tokens.spell(digits) }

  is_date_expected = if @is_noun(label) {
    (@is_caption(label) and not lead.has_line_break)
      or (lead.is_lead_in(follows_noun: true)
        and has_at(text, digits_at - 1, [":", "|", "is", "be", "on", "of"]))
  } else {
    lead.is_lead_in(follows_noun: false)
      and (has_at(text, digits_at - 1, ["on"]) or has_at(text, digits_at - 2, ["as"]))
  }

  if not is_date_expected { return none }
  value_size = value[1..].find_where(token => token.gap is not :joined or token.kind is :stop)
    else value.size - 1
  tokens.spell(value[..value_size + 1])
}

// Returns "8 3 27" or "080327" if it ends its line or clause, but not a footnote's "1".
fn bare_digits(value: [Token]) -> [Token]? {
  var end = 1
  for at in 1..value.size {
    if value[at].starts_line() or value[at].kind is :word | :stop { break }
    if value[at].kind is :digits { end = at + 1 }
  }

  is_count = value.get(end) is some(next) and next.kind is :word and not next.starts_line()
  if is_count or (end == 1 and value[0].text.size < 6) { none } else { value[..end] }
}
