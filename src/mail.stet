// Decodes a mail message into the texts that have to be searched.
part salvage

import extra/mbox
import extra/mime
import ./doubts { Doubt }
import ./html_text
import ./plain_text

// What an analyst needs to find a message again.
pub data Envelope { message_id: Text, sender: Text, subject: Text }

pub fn envelope(message: [u8]) -> Envelope {
  headers = mime.Headers.parse(message)
  Envelope {
    message_id: headers.get_text("message-id") else "",
    sender: headers.get_text("from") else "",
    subject: headers.get_text("subject") else "",
  }
}

// Whether a message may be the rest of the one before it. In an archive that doesn't quote them,
// a body's line such as "From 08:00 on 3 March 2027" is taken for a separator.
pub fn may_be_remainder(message: mbox.Message) -> Bool {
  if message.received_at is not none { return false }
  is_empty_mail = message.sender.has('@') and message.bytes.trim().is_empty()
  not is_empty_mail and not has_mail_header(message.bytes)
}

fn has_mail_header(message: [u8]) -> Bool { is_mail_header(mime.Headers.parse(message)) }

fn is_mail_header(headers: mime.Headers) -> Bool {
  headers.get("subject") is not none or headers.get("from") is not none
}

// If the text is from HTML, `elements` says where its paragraph and heading elements are.
pub data Passage { text: Text, is_subject: Bool = false, elements: List<Span>? = none }

// The bytes `start..end` of a passage's text.
pub data Span { start: Int, end: Int }

pub fn Span.of(self, text: Str) -> Str { text[@start..@end] }

// Returns the subject and every text part, including both versions of a message that's sent as
// plain text and as HTML, and those of attached messages. Fails if any part can't be read, since
// that part might contradict the others.
pub fn texts(message: [u8]) -> List<Passage> {
  (root, problems) = mime.parse(message, mime.Limits {})
  if problems.first() is some(problem) { fail Doubt.damaged_mail("{problem}") }
  if may_hide_next_message(root) {
    fail Doubt.damaged_mail("its Content-Length may take in the next message")
  }

  var found = List<Passage>()
  add_texts(root, pictures_shown(root), edit found)
  for passage in found { refuse_uuencoded(passage.text) }
  found
}

fn refuse_uuencoded(text: Str) {
  if plain_text.uuencoded_name(text) is some(name) { fail Doubt.unread_attachment(name) }
}

// The archive's reader trusts a Content-Length, since some mail programs mark a message's end only
// by that. But a sender can write one too, and then it may reach to the end of a later notice.
fn may_hide_next_message(root: mime.Part) -> Bool {
  pieces = pieces_within_length(root) catch _ { return true }
  pieces.any(piece => has_mail_header(piece.bytes))
}

fn pieces_within_length(root: mime.Part) -> List<mbox.Message> {
  if root.headers.get("content-length") is none or not root.body.contains("From ") { return [] }
  mbox.parse(concat(["From -\n\n", root.body]))
}

const decoding_fields: [Str] = ["Content-Transfer-Encoding", "Content-Type"]

// `mime.Limits` bounds the depth of this recursion.
fn add_texts(part: mime.Part, shown: Set<Text>, edit found: List<Passage>) {
  for field in decoding_fields {
    if has_two_values(part.headers, field) {
      fail Doubt.damaged_mail("it has two different {field} fields")
    }
  }

  for subject in part.headers.get_all("subject") {
    found.push(Passage { text: mime.decode_header_text(subject), is_subject: true })
  }

  content_type = part.headers.content_type()
  if part.is_multipart or not part.parts.is_empty() {
    for inner in part.parts { add_texts(inner, shown, edit found) }
    for text in texts_outside_parts(part) { found.push(Passage { text }) }
  } else if content_type == "text/html" {
    found.append(html_text.texts(decoded_text(part)))
  } else if content_type == "text/plain" {
    found.push(Passage { text: unflowed_text(part) })
  } else if not is_decoration(part, shown) {
    fail Doubt.unread_attachment(part.headers.file_name() else content_type)
  }
}

// Mail programs differ over which of two such fields they follow. Parameters aren't compared.
fn has_two_values(headers: mime.Headers, field: Str) -> Bool {
  values = headers.get_all(field).map(value => value.cut(';').0.trim().lower_ascii())
  values.any(value => value != values[0])
}

fn unflowed_text(part: mime.Part) -> Text {
  text = decoded_text(part)
  if not breaks_words(part) { return text }

  refuse_uuencoded(text)  // Joining could hide its first line.
  plain_text.unflow(text)
}

fn breaks_words(part: mime.Part) -> Bool {
  has_param(part, "format", "flowed") and has_param(part, "delsp", "yes")
}

fn has_param(part: mime.Part, name: Str, value: Str) -> Bool {
  part.headers.param_lossy("content-type", name) is some(given)
    and given.equals_no_case_ascii(value)
}

// Returns what a multipart has before its first boundary and after its last, such as a footer.
fn texts_outside_parts(part: mime.Part) -> List<Text> {
  if not part.is_multipart { return [] }
  boundary = part.headers.param_lossy("content-type", "boundary") else ""
  preamble_end = part.parts.first().map(first => first.start - part.body_start) else 0
  epilogue_start = part.parts.last().map(last => last.end - part.body_start) else 0
  [part.body[..preamble_end], part.body[epilogue_start..]]
    .map(bytes => western_text(bytes).replace("--{boundary}", ""))
    .filter(text => text.bytes.any(byte => byte.is_letter()))
}

// Much real mail names the wrong charset or none, so that's mended where it can be. A damaged
// transfer encoding can lose words, so that fails. So does a mix-up over UTF-16 or EBCDIC, which
// puts NULs between the letters, or leaves none of the spaces.
fn decoded_text(part: mime.Part) -> Text {
  body = part.decoded_body_strict() catch problem { fail Doubt.damaged_mail("{problem}") }
  if part.headers.transfer_encoding() is :uuencode and not plain_text.is_one_block(part.body) {
    fail Doubt.damaged_mail("it has text outside its uuencoded body")
  }

  var text = part.text_lossy()
  may_be_mislabeled = not body.is_ascii() and (body.utf8() is not none or text.contains("\u{fffd}"))
  if may_be_mislabeled { text = western_text(body) }

  lost_spaces = not text.has(' ') and (body.has(' ') or may_be_ebcdic(body))
  if text.has('\0') or lost_spaces {
    fail Doubt.damaged_mail("its text isn't in the charset that it names")
  }

  text
}

// Reads UTF-8, and takes any byte that isn't part of it for Windows-1252.
fn western_text(body: [u8]) -> Text {
  var text = "", at = 0
  while at < body.size {
    if body.decode_char(at) is some((c, size)) {
      text.push_char(c)
      at += size
    } else {
      text.add(mime.decode_web_page_lossy(body[at..at + 1], "text/plain; charset=windows-1252"))
      at += 1
    }
  }

  text
}

// EBCDIC's space is ASCII's @, and its letters aren't UTF-8.
fn may_be_ebcdic(body: [u8]) -> Bool { body.has('@') and body.utf8() is none }

const signature_types: [Str] = [
  "application/pgp-signature",
  "application/pkcs7-signature",
  "application/x-pkcs7-signature",
  "text/vcard",
  "text/x-vcard",
]

// Whether a part is a signature, or a picture that the HTML shows, such as a logo. Any other
// picture may be a scan of the notice.
fn is_decoration(part: mime.Part, shown: Set<Text>) -> Bool {
  content_type = part.headers.content_type()
  is_embedded = part.headers.get_text("content-id") is some(id)
    and shown.has(id.trim_chars(id_ends).lower_ascii())
  signature_types.has(content_type) or (content_type.starts_with("image/") and is_embedded)
}

const id_ends = ascii_set(" \t\r\n\"'<>)")

// Returns the Content-IDs that a message's HTML refers to, in lower case.
fn pictures_shown(part: mime.Part) -> Set<Text> {
  var ids = Set<Text>()
  for inner in part.parts { ids.add_all(pictures_shown(inner)) }
  if part.headers.content_type() != "text/html" { return ids }

  source = part.text_lossy().lower_ascii()
  for rest in source.split_text("cid:").list()[1..] {
    ids.add(rest[..rest.find_in(id_ends) else rest.size])
  }

  ids
}
