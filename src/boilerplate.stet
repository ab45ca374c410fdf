// Finds a press release's boilerplate by its headings, and sets it apart from the rest.
import unicode
import ./mail { Passage, Span }
import ./phrases { Finder }
import ./tokens

// `rest` has each passage without its boilerplate, and `boilerplate` has one for each paragraph.
pub data Parts { rest: List<Passage> = [], boilerplate: List<Passage> = [] }

// This takes a paragraph's place, so that a label above it isn't tied to a date below it.
const stand_in = "Boilerplate.\n"

pub fn separate(texts: [Passage], finder: Finder) -> Parts {
  // Without boilerplate nothing changes, and a subject never does.
  claim if result.boilerplate.is_empty() { result.rest == texts }
  claim every passage in texts {
    if passage.is_subject { result.rest.has(passage) }
  }

  var parts = Parts {}
  for passage in texts {
    found = find_all(passage, finder)
    if found.is_empty() {
      parts.rest.push(passage)
    } else {
      parts.rest.push(Passage { text: without(found, passage.text) })
      parts.boilerplate.append(found.map(span => Passage { text: span.of(passage.text) }))
    }
  }

  parts
}

fn without(spans: [Span], text: Str) -> Text {
  var rest = "", from = 0
  for span in spans {
    rest.add(text[from..span.start])
    rest.add(stand_in)
    from = span.end
  }

  rest + text[from..]
}

fn find_all(passage: Passage, finder: Finder) -> List<Span> {
  if passage.is_subject { return [] }

  var found = List<Span>(), heading_end: Int? = none
  for span in passage.elements else plain_paragraphs(passage.text) {
    paragraph = span.of(passage.text)
    if is_blank(paragraph) { continue }

    // In HTML, a heading's own text may be outside any paragraph, and then the next isn't its own.
    follows_lone_heading = heading_end is some(end) and has_no_words(passage.text[end..span.start])
    opening = opening_of(paragraph, finder)
    if follows_lone_heading or opening is not :no_heading { found.push(span) }
    heading_end = if opening is :lone_heading { span.end } else { none }
  }

  found
}

// A | is the edge of a table's cell.
fn has_no_words(text: Str) -> Bool { text.split('|').all(is_blank) }

fn plain_paragraphs(text: Str) -> List<Span> {
  var spans = List<Span>(), start = 0, at = 0
  while at < text.size {
    end = min(at + text[at..].find_or_end('\n') + 1, text.size)
    if is_blank(text[at..end]) {
      if start < at { spans.push(Span { start, end: at }) }
      start = end
    }

    at = end
  }

  if start < at { spans.push(Span { start, end: at }) }
  spans
}

// As in tokens.stet, a reply's > and invisible characters count as blank.
fn skip_blank(text: Str) -> Str {
  unicode.split_prefix_where(
    text,
    c => c.is_space() or c == '>' or unicode.is_default_ignorable(c),
  ).1
}

fn is_blank(text: Str) -> Bool { skip_blank(text).is_empty() }

type Opening = no_heading | heading_and_text | lone_heading

fn opening_of(paragraph: Str, finder: Finder) -> Opening {
  (line, later_lines) = skip_blank(paragraph).cut('\n')
  folded = tokens.fold(line)
  (heading, after_colon) = folded.cut(':')
  if not is_about_heading(heading, line, finder) and not is_legal_heading(heading) {
    return :no_heading
  }

  is_alone = is_blank(after_colon else "") and is_blank(later_lines else "")
  if is_alone { :lone_heading } else { :heading_and_text }
}

const max_name_words = 5
const max_legal_words = 8

// `heading` is folded, so the name's capital is looked for in its `line`.
fn is_about_heading(heading: Str, line: Str, finder: Finder) -> Bool {
  if not heading.starts_with("about") { return false }
  words = heading.words().list()
  ["about", first, ..] = words else return false
  initial = unicode.words(line).get(1).map(word => skip_blank(word).chars.first())
  words.size - 1 <= max_name_words
    and first != "the"
    and initial is some(some(letter))
    and unicode.is_upper(letter)
    and not finder.find_all(tokens.tokenize(heading))
      .any(phrase => phrase.meaning is :event(_) | :share_dividend)
}

fn is_legal_heading(heading: Str) -> Bool {
  if not heading.contains("statement") { return false }
  words = heading.words().list()
  words.size <= max_legal_words
    and words is [.., "forward-looking", "statements"] | [.., "safe", "harbor", "statement"]
}
