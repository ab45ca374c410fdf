import codec
import ./identifiers

fn lines_of(message: Str) -> List<Text> {
  texts(message).flat_map(
    passage => passage.text.lines()
      .filter(line => not line.is_blank())
      .map(line => line.words().list().join(" "))
  )
}

fn multipart(parts: [Str]) -> Text {
  body = parts.map(part => "--b\n{part}\n").join("")
  "Content-Type: multipart/mixed; boundary=b\n\n{body}--b--\n"
}

test "the envelope is decoded, and a missing field is blank" {
  expect envelope("From: a@b.example\nSubject: =?utf-8?Q?Soci=C3=A9t=C3=A9?=\n\nhi")
    == Envelope { message_id: "", sender: "a@b.example", subject: "Société" }
}

test "transfer encodings and charsets are decoded" {
  expect lines_of("Subject: Hi\nContent-Transfer-Encoding: base64\n\ncmV2ZXJzZSBzcGxpdA==\n")
    == ["Hi", "reverse split"]
  expect lines_of("""
    Content-Type: text/plain; charset=iso-8859-1
    Content-Transfer-Encoding: quoted-printable

    Soci=E9t=E9 rev=
    erse split
    """)
    == ["Société reverse split"]
}

test "every text part is read, and so is a forwarded message" {
  expect lines_of(multipart([
    "\nplain",
    "Content-Type: text/html\n\n<p>rich</p>",
    "Content-Type: message/rfc822\n\nSubject: inner\n\nforwarded",
  ])) == ["plain", "rich", "inner", "forwarded"]
}

test "HTML keeps its words, rows and cells" {
  expect lines_of("""
    Content-Type: text/html

    <style>p \{ color: red }</style><p>Re<b>verse</b>&nbsp;split,
    1-for-10<sup>2</sup></p><!-- merger -->
    <table><tr><td>Record date</td><td>soon</td></tr><tr><td>Ratio</td></tr></table>
    <pre>a
    b</pre>
    """)
    == ["Reverse\u{a0}split, 1-for-10 2", "| Record date | | soon |", "| Ratio |", "a", "b"]
}

test "logos and signatures are passed over" {
  expect lines_of(multipart([
    "Content-Type: text/html\n\n<img src=cid:logo>plain",
    "Content-Type: image/png\nContent-ID: <logo>\n\nPNG",
    "Content-Type: application/pgp-signature\n\nabc",
  ])) == ["plain"]
}

test "a part that can't be searched fails" {
  expect texts(multipart([
    "\nplain",
    "Content-Type: application/pdf; name=terms.pdf\n\n%PDF",
  ])) fails :unread_attachment("terms.pdf")
  expect texts(multipart(["\nplain", "Content-Type: image/tiff\n\nII"])) fails :unread_attachment(
    "image/tiff"
  )
}

test "a damaged message fails" {
  expect texts("Content-Transfer-Encoding: base64\n\nc3Bs*XQ\n") fails :damaged_mail(_)
  expect texts("Content-Type: multipart/mixed; boundary=b\n\n--b\n\ncut o") fails :damaged_mail(_)
}

fn in_charset(charset: Str, body: [u8]) -> Text {
  "Content-Type: text/plain; charset={charset}\nContent-Transfer-Encoding: base64\n\n"
    + codec.base64(body)
}

fn utf16(ascii: Str) -> List<u8> { ascii.bytes.flat_map(byte => [byte, 0]) }

test "a wrong or unknown charset is harmless if it leaves the English alone" {
  charset = each("us-ascii", "utf-8", "unknown-8bit", "shift_jis", "koi8-r")
  expect lines_of(in_charset(charset, "a reverse split")) == ["a reverse split"]
  expect lines_of(in_charset("utf-16le", utf16("a reverse split"))) == ["a reverse split"]
}

test "a charset that garbles the English fails" {
  text = "a reverse split."
  expect texts(in_charset(each("utf-8", "us-ascii", "utf-32"), utf16(text))) fails :damaged_mail(_)
  expect texts(in_charset(each("utf-16", "utf-16be"), text)) fails :damaged_mail(_)
  expect texts(in_charset("utf-16be", utf16(text))) fails :damaged_mail(_)
}

test "an attached scan isn't taken for a logo because it has a Content-ID" {
  expect texts(multipart([
    "\nSee the attached notice.",
    "Content-Type: image/tiff; name=scan.tif\nContent-ID: <f_1>\n\nII",
  ])) fails :unread_attachment("scan.tif")
}

test "a picture is passed over exactly when the HTML shows it" {
  id = each("logo", "logo@a.example", "log")
  shown = each("logo", "logo@a.example", "other")
  markup = each(
    "<img src=\"cid:{shown}\">",
    "<IMG SRC=CID:{shown} width=9>",
    "<td style='background: url(cid:{shown})'>",
  )
  var parts: List<Text> = [
    "Content-Type: text/html\n\n{markup}Hi",
    "Content-Type: image/png\nContent-ID: <{id}>\n\nPNG",
  ]
  if each(false, true) { parts.reverse() }

  message = multipart(parts.map(part => part[..]))
  if id == shown {
    expect texts(message).size == 1
  } else {
    expect texts(message) fails :unread_attachment("image/png")
  }
}

test "UTF-8 that's labeled Latin-1 keeps its spaces" {
  expect lines_of(in_charset("iso-8859-1", "Record\u{a0}date")) == ["Record\u{a0}date"]
}

test "EBCDIC fails" {
  expect texts(in_charset("ibm037", [
    0x81, 0x40, 0xa2, 0x97, 0x93, 0x89, 0xa3,
  ])) fails :damaged_mail(_)
}

// Marks that join or part the words of a notice, with their bytes in Windows-1252.
table Mark    | text: Str  | byte: u8 {
  plain_space | " "        | 0x20
  hard_space  | "\u{a0}"   | 0xa0
  dash        | "\u{2013}" | 0x96
  pound       | "£"        | 0xa3
  half        | "½"        | 0xbd
}

test "Western text reads the same in either encoding, under any label" (marks: List<Mark>) {
  text = "a b" + marks.map(mark => "{mark.text}c").join("")
  single_bytes = concat(["a b", marks.flat_map(mark => [mark.byte, 'c'])])
  for label in ["utf-8", "us-ascii", "iso-8859-1", "windows-1252", "unknown-8bit"] {
    expect lines_of(in_charset(label, text)) == [text]
    expect lines_of(in_charset(label, single_bytes)) == [text]
  }
}

const uuencoded = "begin 644 notice.txt\n85&AI<R!I<R!A(')E=F5R<V4@<W!L:70N\n`\nend\n"
const two_encodings = "it has two different Content-Transfer-Encoding fields"
const flowed = "Content-Type: text/plain; format=flowed; delsp=yes"

test "a uuencoded attachment fails" {
  expect texts("Subject: Split\n\nHi\n\n{uuencoded}") fails :unread_attachment("notice.txt")
}

test "two different transfer encodings fail" {
  header = "Content-Transfer-Encoding: 7bit\nContent-Transfer-Encoding: base64"
  expect texts("{header}\n\n{codec.base64("a reverse split")}\n") fails :damaged_mail(two_encodings)
}

test "a word that's broken across flowed lines is joined" {
  expect lines_of("{flowed}\n\nA 1 \n2-for-1 split.\n") == ["A 12-for-1 split."]
}

fn uuencode(bytes: [u8]) -> Text {
  var text = ""
  for line in bytes.chunks(45) {
    text.push_char(Char(u8(32 + line.size)))
    for group in line.chunks(3) {
      bits = [0, 1, 2].sum(at => Int(group.get(at) else 0) << (16 - 8 * at))
      for shift in [18, 12, 6, 0] { text.push_char(Char(u8(32 + (bits >> shift) % 64))) }
    }

    text.push('\n')
  }

  text
}

test "no uuencoded file is passed over, wherever it is" (first: u8, rest: List<u8>) {
  bytes = concat([[first], rest])
  for block in [
    "begin 644 a b.txt\n{uuencode(bytes)}`\nend\n",
    "begin 0600 a b.txt\n{uuencode(bytes)}",
    "begin-base64 644 a b.txt\n{codec.base64(bytes)}\n====\n",
  ] {
    for message in [
      "\n{block}",
      "\nHi\r\n{block.replace("\n", "\r\n")}",
      "\nHi\n> {block.replace("\n", "\n> ")}",
      "{flowed}\n\nHi \n{block}",
      "Content-Type: text/html\n\n<p>{block.replace("<", "&lt;").replace("\n", "<br>")}",
      "Content-Type: message/rfc822\n\nSubject: Hi\n\n{block}",
      "Content-Transfer-Encoding: base64\n\n{codec.base64(block)}",
      multipart(["\nHi", "\n{block}"]),
      multipart(["\nHi"]) + block,
    ] {
      expect texts(message) fails :unread_attachment("a b.txt")
    }
  }
}

test "a line of prose that begins with begin is read" {
  text = each("begin 100 days after\nthe record date.", "begin 100 days later", "begin 900 X\nM")
  expect lines_of("\nTrading will\n{text}").join("\n") == "Trading will\n{text}"
}

test "a part fails exactly when it says in two ways how to decode it" {
  (field, first, second, is_same) = each(
    ("Content-Transfer-Encoding", "7bit", "base64", false),
    ("Content-Transfer-Encoding", "base64", "quoted-printable", false),
    ("Content-Transfer-Encoding", "8bit", "7bit", false),
    ("Content-Transfer-Encoding", "base64", "BASE64 ", true),
    ("Content-Type", "text/plain", "multipart/mixed; boundary=c", false),
    ("Content-Type", "text/plain", "Text/Plain; charset=utf-8", true),
  )
  part = "{field}: {first}\n{field}: {first}\n{field.lower_ascii()}: {second}\n\nYSBi"
  message = each(part, multipart(["\nHi", part]), "Content-Type: message/rfc822\n\n{part}")
  if is_same {
    expect not texts(message).is_empty()
  } else {
    expect texts(message) fails :damaged_mail("it has two different {field} fields")
  }
}

test "flowed text reads the same wherever its lines are broken" (breaks: List<Bool>) {
  text = "A 12-for-1 split. Record date: March 15, 2027"
  for (quote, ending) in [("", "\n"), ("", "\r\n"), (">", "\n"), (">>", "\r\n")] {
    var body = "{quote} "
    for at, c in text.char_list() {
      if at > 0 and breaks.get(at) == true { body.add(" {ending}{quote} ") }
      body.push_char(c)
    }

    for header in [flowed, "Content-Type: text/plain; DelSp=\"Yes\"; Format=Flowed"] {
      expect lines_of("{header}\n\n{body}{ending}Next") == ["{quote} {text}".trim(), "Next"]
    }
  }
}

test "no other lines are joined" {
  expect lines_of("{flowed}\n\n> 1 \n2 \n\n3\n-- \n4 ") == ["> 1", "2", "3", "--", "4"]
  expect lines_of("Content-Type: text/plain; {each("format=flowed", "delsp=yes")}\n\n1 \n2")
    == ["1", "2"]
}

test "a body that's labeled as uuencoded is read only if that's all that it holds" {
  header = "Content-Transfer-Encoding: x-uuencode\n\n"
  expect lines_of(header + uuencoded) == ["This is a reverse split."]
  expect texts(header + each("Hi\n{uuencoded}", "{uuencoded}Hi\n")) fails :damaged_mail(_)
}

const isin = "US00462K1060"
const pdf = "Content-Type: application/pdf\nContent-Transfer-Encoding: base64\n\nJVBERi0xLjQK"
const html_type = "Content-Type: text/html\n\n"
const in_base64 = "Content-Transfer-Encoding: base64\n\n{codec.base64("On {isin} today")}\n"

fn is_salvaged(message: Str) -> Bool {
  readable_texts(message)
    .any(passage => identifiers.codes_in(identifiers.fold(passage.text)).has(isin.lower_ascii()))
}

test "whatever can be read of a damaged message is salvaged" {
  hidden = "Hi\n\nFrom a@b\nSubject: Next\n{in_base64}"
  message = "Subject: Hi\n" + each(
    "Subject: =?utf-8?B?{codec.base64(isin)}?=\n{pdf}",
    multipart([pdf, in_base64]),
    multipart([in_base64, pdf]),
    multipart([pdf]) + isin,
    multipart([pdf, "{html_type}US0046<b>2K1060</b>"]),
    multipart([pdf, "{flowed}\n\nUS0046 \n2K1060"]),
    multipart([pdf, "Content-Type: message/rfc822\n\nSubject: {isin}\n\nHi"]),
    multipart(["Content-Type: application/pdf; name={isin}.pdf\n\n%PDF"]),
    multipart(["Content-Type: text/csv\n{in_base64}"]),
    multipart(["Content-Type: application/xml\n\n<ISIN>{isin}</ISIN>"]),
    multipart(["Content-Type: application/octet-stream; name=TERMS.TXT\n{in_base64}"]),
    "Content-Type: message/rfc822\nContent-Transfer-Encoding: base64\n\n"
      + codec.base64("Subject: Inner\n{in_base64}"),
    "Content-Type: multipart/mixed; boundary=b\n\n--b\n{in_base64}",
    "Content-Type: multipart/mixed; boundary=b\n\n{isin}",
    "Content-Type: multipart/mixed\n\n{isin}",
    "On {isin} today\nNote: no blank line came first\n\nHi",
    "{in_base64}*",
    "Content-Transfer-Encoding: base64\n\nSGk=\n-- \n{isin}.",
    "Content-Transfer-Encoding: unheard-of\n\n{isin}",
    "Content-Transfer-Encoding: 7bit\n{in_base64}",
    "Content-Type: image/png\nContent-Type: text/plain\n\n{isin}",
    "Content-Length: {hidden.size}\n\n{hidden}",
    in_charset("utf-8", utf16("On {isin} today")),
    in_charset("utf-16", "On {isin} today"),
    "\n{isin}\n{uuencoded}",
    "{html_type}<s>March 5</s> {isin}",
    "{html_type}<del>{isin}</del><ins>US09771M2089</ins>",
    "{html_type}<span style='text-decoration: line-through'>US09771M2089</span>{isin}",
    "{html_type}Hi<style>p \{}<p>{isin}",
    "{html_type}Hi<SCRIPT/><p>{isin}",
    "{html_type}Hi<!-- <p>{isin}",
  )
  expect texts(message) fails _
  expect is_salvaged(message)
}

test "the rest of a notice that was cut in two is salvaged, though it looks like a header" {
  expect is_salvaged("ISIN: {isin}\nEvent: stock split\n\nMore.")
}

test "a sound header's other fields, markup and a PDF's bytes aren't salvaged" {
  message = "Subject: Hi\n" + each(
    "Message-ID: <{isin}@a.example>\n{pdf}",
    multipart([pdf, "{html_type}<a href='/{isin}'>Hi</a>"]),
    multipart(["Content-Type: application/pdf\n\n%PDF {isin}"]),
  )
  expect not is_salvaged(message)
}

test "nested doubts don't multiply the work" {
  layer = "Content-Type: message/rfc822\nContent-Type: message/global\n\n"
  expect is_salvaged("Subject: Hi\n{layer.repeat(60)}\n{isin}")
}

test "salvaging keeps each text of a sound message" (body: Text) {
  header = each("\n", html_type, "{flowed}\n\n")
  message = "Subject: Hi\n" + each(header + body, multipart(["\nHi", header + body]))
  sound = texts(message) catch _ { List<Passage>() }
  salvaged = readable_texts(message)
  expect sound.all(passage => salvaged.has(passage))
}

test "a sentence can run through two comments that Outlook shows" {
  source = "<!--[if mso]><h3>cancelled <![endif]--><!--[if mso]>Acme<![endif]-->"
  expect lines_of(html_type + source) == ["cancelled Acme"]
}
