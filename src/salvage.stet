// Reads what it can of a message that goes to review for its mail, to tell which holdings it names.
// Missing a name there could leave a canceled action ready, so text that's in doubt is read in each
// way that it may be meant.
part of mail

pub fn readable_texts(message: [u8]) -> List<Passage> {
  var found = List<Passage>()
  salvage_message(message, may_parse_again: true, edit found)
  found
}

// A message that's found inside another gets one more parse, and those inside it get none, so that
// nesting can't multiply the work.
fn salvage_message(message: [u8], may_parse_again: Bool, edit found: List<Passage>) {
  (root, problems) = mime.parse(message, mime.Limits {})

  // A notice's text may have been taken for a header, or left out of the parts.
  has_lost_text = problems.any(problem => problem is not :missing_final_boundary)
  if has_lost_text or not is_mail_header(root.headers) {
    found.push(Passage { text: western_text(message) })
  }

  salvage_part(root, may_parse_again, edit found)
  if not may_parse_again { return }

  pieces = pieces_within_length(root) catch _ { return }
  for piece in pieces {
    salvage_message(piece.bytes, may_parse_again: false, edit found)
  }
}

// `mime.Limits` bounds the depth of this recursion.
fn salvage_part(part: mime.Part, may_parse_again: Bool, edit found: List<Passage>) {
  for subject in part.headers.get_all("subject") {
    found.push(Passage { text: mime.decode_header_text(subject), is_subject: true })
  }

  file_name = part.headers.file_name() else ""
  if not file_name.is_empty() { found.push(Passage { text: file_name }) }

  if may_parse_again and decoding_fields.any(field => has_two_values(part.headers, field)) {
    salvage_message(with_last_fields(part), may_parse_again: false, edit found)
  }

  content_type = part.headers.content_type()
  if part.is_multipart or not part.parts.is_empty() {
    for inner in part.parts { salvage_part(inner, may_parse_again, edit found) }
    for text in texts_outside_parts(part) { found.push(Passage { text }) }
  } else if may_parse_again and is_mail_file(content_type, file_name) {
    salvage_message(part.decoded_body_lossy(), may_parse_again: false, edit found)
  } else if is_text_file(content_type, file_name) {
    for decoded in decodings(part) {
      if content_type == "text/html" {
        found.append(html_text.readable_texts(decoded))
      } else {
        found.push(Passage {
          text: if breaks_words(part) { plain_text.unflow(decoded) } else { decoded },
        })
      }
    }
  }
}

// Returns the part as a mail program sees it that follows the last of two fields, and not the
// first.
fn with_last_fields(part: mime.Part) -> List<u8> {
  var header = List<u8>()
  for field in decoding_fields {
    if part.headers.get_all(field).last() is some(value) {
      header.append(concat([field, ": ", value, "\n"]))
    }
  }

  concat([header, "\n", part.body])
}

fn is_mail_file(content_type: Str, file_name: Str) -> Bool {
  content_type.starts_with("message/") or file_name.lower_ascii().ends_with(".eml")
}

const text_families: [Str] = ["text/", "message/", "multipart/"]
const text_formats: [Str] = ["txt", "csv", "xml", "json", "htm", "html"]

// Mail programs often give a text file a type such as application/octet-stream.
fn is_text_file(content_type: Str, file_name: Str) -> Bool {
  name = file_name.lower_ascii()
  text_families.any(family => content_type.starts_with(family))
    or text_formats.any(
      format => content_type.ends_with("/{format}") or name.ends_with(".{format}")
    )
}

fn decodings(part: mime.Part) -> List<Text> {
  text = decoded_text(part) catch _ {
    // The charset may be wrong, as when UTF-16 has a NUL after each letter.
    without_nuls = western_text(part.decoded_body_lossy()).replace("\0", "")
    var guesses: List<Text> = [part.text_lossy(), without_nuls]

    // So may the transfer encoding, or a footer may have been added in plain text.
    if part.headers.transfer_encoding() is :base64 | :uuencode {
      guesses.push(western_text(part.body))
    }

    return guesses
  }

  [text]
}
