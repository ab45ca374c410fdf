// Splits a notice's text into words, digits and marks, so that case, line wrapping and the quote
// marks of a reply don't affect what's found in it.
import unicode

pub type Kind =
  | word
  | digits
  | stop  // the mark that ends a sentence
  | mark

// What separates a token from the one before it.
pub type Gap = joined | space | line | paragraph

pub data Token { text: Str, kind: Kind, gap: Gap }

pub fn Token.starts_line(self) -> Bool { @gap is :line | :paragraph }
pub fn Token.is_punctuation(self) -> Bool { @kind is :stop | :mark }

pub fn Token.is_one_of(self, texts: [Str]) -> Bool { texts.has(@text) }

// Whether `tokens[at]` exists, and is one of `texts`.
pub fn has_at(tokens: [Token], at: Int, texts: [Str]) -> Bool {
  tokens.get(at) is some(token) and token.is_one_of(texts)
}

// Whether `tokens[at]` exists, and touches the token before it.
pub fn is_joined_at(tokens: [Token], at: Int) -> Bool {
  tokens.get(at) is some(token) and token.gap is :joined
}

// Whether a new sentence or paragraph begins at `tokens[at]`.
pub fn starts_sentence(tokens: [Token], at: Int) -> Bool {
  at == 0 or tokens[at].gap is :paragraph or tokens[at - 1].kind is :stop
}

// Returns the text in lower case, with ASCII for each kind of space, dash and quote, and without
// invisible characters such as soft hyphens.
pub fn fold(text: Str) -> Text {
  if text.is_ascii() { return text.lower_ascii() }

  var folded = ""
  for c in text.chars {
    if not unicode.is_default_ignorable(c) { folded.push_char(unicode.lower_char(plain_form(c))) }
  }

  folded
}

fn plain_form(c: Char) -> Char {
  match c {
    '\u{85}' | '\u{2028}' | '\u{2029}' => '\n'
    '\u{a0}' | '\u{2000}'..='\u{200a}' | '\u{202f}' | '\u{205f}' | '\u{3000}' => ' '
    '\u{2010}'..='\u{2015}' | '\u{2212}' => '-'
    '\u{2044}' | '\u{2215}' => '/'
    '\u{2018}' | '\u{2019}' => '\''
    '\u{201c}' | '\u{201d}' => '"'
    '\u{ff01}'..='\u{ff5e}' => Char(u8(Int(c) - 0xfee0))  // full-width ASCII
    else => c
  }
}

// Splits text that `fold` returned. Letters and digits are always apart, so "5th" is two tokens.
pub fn tokenize(folded: Str) -> List<Token> {
  var tokens = List<Token>(), rest = folded
  loop {
    (blank, unread) = cut_blank(rest)
    first = unread.chars.first() else return tokens
    (text, after) = cut_token(unread, first)
    kind: Kind = if is_letter(first) {
      :word
    } else if first is '0'..='9' {
      :digits
    } else if ends_sentence(tokens.last(), first, after) {
      :stop
    } else {
      :mark
    }

    is_field = first == ':' and is_swift_tag(unread)
    gap: Gap = if is_field { :paragraph } else { gap_between(tokens.last(), blank, text) }
    tokens.push(Token { text, kind, gap })
    rest = after
  }
}

// Each field of a SWIFT message begins with a tag such as ":98a:", and stands alone as a paragraph.
fn is_swift_tag(text: Str) -> Bool {
  text.bytes is [':', '0'..='9', '0'..='9', 'a'..='z', ':', ..]
}

fn is_letter(c: Char) -> Bool { c is 'a'..='z' or (Int(c) > 127 and unicode.is_letter(c)) }

// The > that quotes a line of a reply counts as blank.
fn cut_blank(text: Str) -> (Str, Str) {
  unicode.split_prefix_where(text, c => c.is_space() or c == '>')
}

fn cut_token(text: Str, first: Char) -> (Str, Str) {
  if is_letter(first) { return unicode.split_prefix_where(text, is_letter) }
  if first is '0'..='9' { return unicode.split_prefix_where(text, c => c is '0'..='9') }
  (text[..first.utf8_size()], text[first.utf8_size()..])
}

const abbreviations: [Str] = [
  "inc", "corp", "co", "ltd", "no", "mr", "ms", "mrs", "st", "approx", "jan", "feb", "mar", "apr",
  "jun", "jul", "aug", "sep", "sept", "oct", "nov", "dec", "mon", "tue", "tues", "wed", "thu",
  "thurs", "fri", "rec", "div", "ex", "rev", "rvs", "rs", "dt",
]

fn ends_sentence(previous: Token?, mark: Char, after: Str) -> Bool {
  if mark is not '.' | '!' | '?' { return false }
  if after.get(0) is some(next) and not next.is_space() { return false }
  before = previous else return true
  if before.text == "." { return false }  // a row of dots, which leads to a value
  not (before.kind is :word and (before.text.size == 1 or before.is_one_of(abbreviations)))
}

// A blank line after a caption's colon, or beside a table's bar, doesn't start a new paragraph.
fn gap_between(previous: Token?, blank: Str, text: Str) -> Gap {
  before = previous else return :paragraph
  match blank.count("\n") {
    0 => if blank.is_empty() { :joined } else { :space }
    1 => :line
    else => if before.is_one_of([":", "|"]) or text == "|" { :line } else { :paragraph }
  }
}

// Returns the tokens as text for a message, on one line.
pub fn spell(tokens: [Token]) -> Text {
  var text = ""
  for at, token in tokens {
    if at > 0 and token.gap is not :joined { text.push(' ') }
    text.add(token.text)
  }

  text
}
