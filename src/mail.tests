import codec

fn lines_of(message: Str) -> List<Text> {
  texts(message).flat_map(
    passage => passage.text.lines()
      .filter(line => not line.is_blank())
      .map(line => line.words().list().join(" "))
  )
}

fn multipart(parts: [Str]) -> Text {
  body = parts.map(part => "--b\n{part}\n").join("")
  "Content-Type: multipart/mixed; boundary=b\n\n{body}--b--\n"
}

test "the envelope is decoded, and a missing field is blank" {
  expect envelope("From: a@b.example\nSubject: =?utf-8?Q?Soci=C3=A9t=C3=A9?=\n\nhi")
    == Envelope { message_id: "", sender: "a@b.example", subject: "Société" }
}

test "transfer encodings and charsets are decoded" {
  expect lines_of("Subject: Hi\nContent-Transfer-Encoding: base64\n\ncmV2ZXJzZSBzcGxpdA==\n")
    == ["Hi", "reverse split"]
  expect lines_of("""
    Content-Type: text/plain; charset=iso-8859-1
    Content-Transfer-Encoding: quoted-printable

    Soci=E9t=E9 rev=
    erse split
    """)
    == ["Société reverse split"]
}

test "every text part is read, and so is a forwarded message" {
  expect lines_of(multipart([
    "\nplain",
    "Content-Type: text/html\n\n<p>rich</p>",
    "Content-Type: message/rfc822\n\nSubject: inner\n\nforwarded",
  ])) == ["plain", "rich", "inner", "forwarded"]
}

test "HTML keeps its words, rows and cells" {
  expect lines_of("""
    Content-Type: text/html

    <style>p \{ color: red }</style><p>Re<b>verse</b>&nbsp;split,
    1-for-10<sup>2</sup></p><!-- merger -->
    <table><tr><td>Record date</td><td>soon</td></tr><tr><td>Ratio</td></tr></table>
    <pre>a
    b</pre>
    """)
    == ["Reverse\u{a0}split, 1-for-10 2", "| Record date | | soon |", "| Ratio |", "a", "b"]
}

test "logos and signatures are passed over" {
  expect lines_of(multipart([
    "Content-Type: text/html\n\n<img src=cid:logo>plain",
    "Content-Type: image/png\nContent-ID: <logo>\n\nPNG",
    "Content-Type: application/pgp-signature\n\nabc",
  ])) == ["plain"]
}

test "a part that can't be searched fails" {
  expect texts(multipart([
    "\nplain",
    "Content-Type: application/pdf; name=terms.pdf\n\n%PDF",
  ])) fails :unread_attachment("terms.pdf")
  expect texts(multipart(["\nplain", "Content-Type: image/tiff\n\nII"])) fails :unread_attachment(
    "image/tiff"
  )
}

test "a damaged message fails" {
  expect texts("Content-Transfer-Encoding: base64\n\nc3Bs*XQ\n") fails :damaged_mail(_)
  expect texts("Content-Type: multipart/mixed; boundary=b\n\n--b\n\ncut o") fails :damaged_mail(_)
}

fn in_charset(charset: Str, body: [u8]) -> Text {
  "Content-Type: text/plain; charset={charset}\nContent-Transfer-Encoding: base64\n\n"
    + codec.base64(body)
}

fn utf16(ascii: Str) -> List<u8> { ascii.bytes.flat_map(byte => [byte, 0]) }

test "a wrong or unknown charset is harmless if it leaves the English alone" {
  charset = each("us-ascii", "utf-8", "unknown-8bit", "shift_jis", "koi8-r")
  expect lines_of(in_charset(charset, "a reverse split")) == ["a reverse split"]
  expect lines_of(in_charset("utf-16le", utf16("a reverse split"))) == ["a reverse split"]
}

test "a charset that garbles the English fails" {
  text = "a reverse split."
  expect texts(in_charset(each("utf-8", "us-ascii", "utf-32"), utf16(text))) fails :damaged_mail(_)
  expect texts(in_charset(each("utf-16", "utf-16be"), text)) fails :damaged_mail(_)
  expect texts(in_charset("utf-16be", utf16(text))) fails :damaged_mail(_)
}

test "an attached scan isn't taken for a logo because it has a Content-ID" {
  expect texts(multipart([
    "\nSee the attached notice.",
    "Content-Type: image/tiff; name=scan.tif\nContent-ID: <f_1>\n\nII",
  ])) fails :unread_attachment("scan.tif")
}

test "a picture is passed over exactly when the HTML shows it" {
  id = each("logo", "logo@a.example", "log")
  shown = each("logo", "logo@a.example", "other")
  markup = each(
    "<img src=\"cid:{shown}\">",
    "<IMG SRC=CID:{shown} width=9>",
    "<td style='background: url(cid:{shown})'>",
  )
  var parts: List<Text> = [
    "Content-Type: text/html\n\n{markup}Hi",
    "Content-Type: image/png\nContent-ID: <{id}>\n\nPNG",
  ]
  if each(false, true) { parts.reverse() }

  message = multipart(parts.map(part => part[..]))
  if id == shown {
    expect texts(message).size == 1
  } else {
    expect texts(message) fails :unread_attachment("image/png")
  }
}

test "UTF-8 that's labeled Latin-1 keeps its spaces" {
  expect lines_of(in_charset("iso-8859-1", "Record\u{a0}date")) == ["Record\u{a0}date"]
}

test "EBCDIC fails" {
  expect texts(in_charset("ibm037", [
    0x81, 0x40, 0xa2, 0x97, 0x93, 0x89, 0xa3,
  ])) fails :damaged_mail(_)
}

// Marks that join or part the words of a notice, with their bytes in Windows-1252.
table Mark    | text: Str  | byte: u8 {
  plain_space | " "        | 0x20
  hard_space  | "\u{a0}"   | 0xa0
  dash        | "\u{2013}" | 0x96
  pound       | "£"        | 0xa3
  half        | "½"        | 0xbd
}

test "Western text reads the same in either encoding, under any label" (marks: List<Mark>) {
  text = "a b" + marks.map(mark => "{mark.text}c").join("")
  single_bytes = concat(["a b", marks.flat_map(mark => [mark.byte, 'c'])])
  for label in ["utf-8", "us-ascii", "iso-8859-1", "windows-1252", "unknown-8bit"] {
    expect lines_of(in_charset(label, text)) == [text]
    expect lines_of(in_charset(label, single_bytes)) == [text]
  }
}

const uuencoded = "begin 644 notice.txt\n85&AI<R!I<R!A(')E=F5R<V4@<W!L:70N\n`\nend\n"
const two_encodings = "it has two different Content-Transfer-Encoding fields"
const flowed = "Content-Type: text/plain; format=flowed; delsp=yes"

test "a uuencoded attachment fails" {
  expect texts("Subject: Split\n\nHi\n\n{uuencoded}") fails :unread_attachment("notice.txt")
}

test "two different transfer encodings fail" {
  header = "Content-Transfer-Encoding: 7bit\nContent-Transfer-Encoding: base64"
  expect texts("{header}\n\n{codec.base64("a reverse split")}\n") fails :damaged_mail(two_encodings)
}

test "a word that's broken across flowed lines is joined" {
  expect lines_of("{flowed}\n\nA 1 \n2-for-1 split.\n") == ["A 12-for-1 split."]
}
