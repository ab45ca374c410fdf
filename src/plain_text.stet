// Deals with the encodings that are inside a mail's text, which its MIME structure doesn't show.

// Joins the lines of format=flowed text with delsp=yes (RFC 3676). There, a space at the end of a
// line only says that it goes on, perhaps in the middle of a word.
pub fn unflow(text: Str) -> Text {
  var joined = "", open_depth: Int? = none
  for line in text.lines() {
    unquoted = line.trim_start_chars(">")
    depth = line.size - unquoted.size
    content = unquoted.trim_prefix(" ")
    if open_depth == depth and not content.is_empty() and content != signature_line {
      _ = joined.pop()
      joined.add(content)
    } else {
      if not joined.is_empty() { joined.push('\n') }
      joined.add(line)
    }

    open_depth = if content.ends_with(" ") and content != signature_line { depth } else { none }
  }

  joined
}

const signature_line = "-- "
const quote_marks = ascii_set("> \t")

// Returns the name of the first uuencoded file in the text.
pub fn uuencoded_name(text: Str) -> Text? {
  if not text.contains("begin") { return none }

  lines = text.lines().map(line => line.trim_start_chars(quote_marks))
  for at, line in lines {
    [word, mode, _, ..] = line.words().list() else continue
    is_mode = 3 <= mode.size <= 4 and mode.parse_digits(8) is not none

    // Prose, as in "begin 100 days later", goes on in lower case.
    has_data = lines.get(at + 1) is some(next) and not next.bytes.any(byte => byte is 'a'..='z')
    if is_mode and ((word == "begin" and has_data) or word == "begin-base64") {
      return line.words().list()[2..].join(" ")
    }
  }

  none
}

// Whether a uuencoded body has nothing before its "begin" or after its "end", where a decoder would
// drop it.
pub fn is_one_block(body: [u8]) -> Bool {
  (_, after) = body.cut_bytes("\nend")
  body.trim_start().starts_with("begin ") and (after else []).trim().is_empty()
}
