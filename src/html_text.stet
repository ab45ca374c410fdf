// Turns the HTML of a mail into the texts that have to be searched.
import html
import html/appearance
import ./doubts { Doubt }
import ./mail { Passage, Span }

// Returns the page's text, and then any that only some mail programs show. Fails if broken markup
// may hide part of it, or if any is struck out.
pub fn texts(source: Str) -> List<Passage> {
  (found, doubts) = texts_and_doubts(source)
  if doubts.first() is some(doubt) { fail doubt }
  found
}

// Returns the same texts without failing, and any that broken markup may hide.
pub fn readable_texts(source: Str) -> List<Passage> {
  (found, doubts) = texts_and_doubts(source)
  if not doubts.has(left_open()) { return found }

  var exposed = source.lower_ascii()
  for opening in ["<!--", "<style", "<script"] { exposed = exposed.replace(opening, "<p>") }
  found + texts_and_doubts(exposed).0
}

fn texts_and_doubts(source: Str) -> (List<Passage>, List<Doubt>) {
  page = Page.of(source)
  for_outlook = Page.of(page.outlook_source)
  found = page.passages() + for_outlook.passages()
  (found.filter(passage => not passage.text.is_blank()), page.doubts + for_outlook.doubts)
}

// `asides` holds alt texts and CDATA, and `outlook_source` the HTML of conditional comments.
// `elements` has the paragraphs and headings in `text`, and `open_at` the start of one that's open.
type Page {
  text: Text = "",
  elements: List<Span> = [],
  open_at: Int? = none,
  asides: Text = "",
  outlook_source: Text = "",
  doubts: List<Doubt> = [],
}

fn Page.of(source: Str) -> Page {
  var page = Page {}, styles = appearance.StyleSheet.new()
  var is_in_code = false, is_preformatted = false, struck_element = ""
  for token in html.tokenizer(source) {
    match token {
      :start(tag) => {
        if is_struck(tag, styles) {
          page.doubts.push_unique(:struck_out)
          page.text.push(' ')  // Struck-out text isn't part of what replaces it.
          struck_element = tag.name
        }

        is_in_code = tag.name is "script" | "style"
        if is_in_code and tag.is_self_closing { page.doubts.push_unique(left_open()) }
        if tag.name == "pre" { is_preformatted = true }
        if tag.get("alt") is some(alt) { page.asides.add("{alt}\n\n") }
        if ends_paragraph(tag.name) { page.end_paragraph() }
        page.text.add(break_before(tag.name))
        if is_paragraph(tag.name) { page.open_at = page.text.size }
      }
      :end(name) => {
        is_in_code = false
        if name == "pre" { is_preformatted = false }
        if name == struck_element { page.text.push(' ') }
        if ends_paragraph(name) { page.end_paragraph() }
        page.text.add(break_after(name))
      }
      :text(code) if is_in_code => styles.add(code)
      :text(words) if is_preformatted => page.text.add(words)
      :text(words) => page.text.add(words.replace("\n", " "))
      :comment(comment) => page.add_comment(comment)
    }
  }

  page.end_paragraph()
  if is_in_code or ends_in_comment(source) { page.doubts.push_unique(left_open()) }
  page
}

fn Page.passages(self) -> List<Passage> {
  [Passage { text: @text, elements: @elements }, Passage { text: @asides, elements: [] }]
}

fn is_paragraph(element: Str) -> Bool { element is "p" | "h1" | "h2" | "h3" | "h4" | "h5" | "h6" }

// A paragraph needs no end tag, since it also ends where any other block begins or ends.
fn ends_paragraph(element: Str) -> Bool { element != "br" and appearance.separates_words(element) }

fn Page.end_paragraph(edit self) {
  if @open_at.take() is some(start) { @elements.push(Span { start, end: @text.size }) }
}

fn is_struck(tag: html.Tag, styles: appearance.StyleSheet) -> Bool {
  from_sheet = styles.style_for(tag.name, tag.get("class") else "")
  tag.name is "s" | "strike" | "del"
    or appearance.read_style(tag.get("style") else "", none, from_sheet).is_struck
}

fn Page.add_comment(edit self, comment: Str) {
  if comment.strip_prefix("[CDATA[") is some(words) {
    @asides.add("{words}\n\n")
  } else if comment.starts_with("[if ") and comment.cut('>') is (_, some(source)) {
    @outlook_source.add("{source}<p>")
  }
}

fn ends_in_comment(source: Str) -> Bool {
  source.split_text("-->").last() is some(end) and end.contains("<!--")
}

fn left_open() -> Doubt {
  :damaged_mail("its HTML leaves a style, a script or a comment open")
}

fn break_before(element: Str) -> Str {
  match element {
    "br" | "tr" | "li" | "div" | "dt" => "\n"
    "td" | "th" | "dd" => " | "
    "sup" | "sub" => " "  // A footnote's number isn't part of the number before it.
    else => if appearance.separates_words(element) { "\n\n" } else { "" }
  }
}

fn break_after(element: Str) -> Str {
  match element {
    "tr" | "li" | "dt" | "dd" | "sup" | "sub" => " "
    "td" | "th" => " | "
    "div" => "\n"
    else => if appearance.separates_words(element) { "\n\n" } else { "" }
  }
}
