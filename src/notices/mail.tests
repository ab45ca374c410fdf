// All of a message is searched, or else it goes to review.
import ../phrases { Finder }
import ./helpers { called_off, check, html_notice, outcome_of }

const struck_out = "some of its text is struck out"

test "what one part of a message says counts, whichever part it is" {
  (subject, text, expected) = each(
    ("Stock split", "It's a share rollback.", "reverse split,,,,,,"),
    ("Stock split", "See the reverse.", "it mentions a split that may be a reverse split"),
    ("Stock split", "Also a merger.", "it mentions both a split and a merger"),
    ("Stock split", "Acme has cancelled its stock split.", called_off),
    ("3-for-1 split", "A 4-for-1 split.", "two ratios: 3-for-1 and 4-for-1"),
    ("Split ex-date 2027-03-05", "Ex-date 2027-03-08", "two ex dates: 2027-03-05 and 2027-03-08"),
    ("Dividend ratio 1:20", "It's paid in cash.", "dividend,,,,,,"),
    ("Cash dividend ratio 1:20", "There's a scrip alternative.", "dividend,1,20,,,,"),
  )
  var parts: List<Text> = ["Hello.", "Hello.", "Hello."]
  parts[each(0..3)] = text
  body = parts.map(part => "--b\n\n{part}\n").join("")
  message = "Subject: {subject}\nContent-Type: multipart/mixed; boundary=b\n\n{body}--b--\n"
  check(message, expected, Finder.new())
}

test "a message that can't be searched goes to review for that, whatever its subject says" {
  finder = Finder.new()
  check(
    "Subject: Merger\nContent-Type: application/pdf; name=terms.pdf\n\n%PDF",
    "the attachment terms.pdf couldn't be searched",
    finder,
  )
  expect outcome_of("Subject: Merger\nContent-Transfer-Encoding: base64\n\nc3Bs*XQ\n", finder)
    .starts_with("the message is damaged: ")
}

test "a picture's alt text can name a reverse split" {
  check(
    html_notice("Stock split", `<img alt="Reverse split">`),
    "reverse split,,,,,,",
    Finder.new(),
  )
}

test "wherever a message has its words, they're searched or it goes to review" {
  finder = Finder.new()
  (words, expected) = each(
    ("A reverse split.", "reverse split,,,,,,"),
    ("Ex-date: 8 March 2027", "split,,,,,2027-03-08,"),
  )
  for page in [
    `<p>Hi</p><img src="a.png" alt="#">`,
    "Hi<!--[if mso]><p>#</p><![endif]-->",
    "Hi<!--[if !mso]><!--><p>#</p><!--<![endif]-->",
    "Hi<![CDATA[#]]>",
    "<style>p</style><script>go()</script><!-- merger -->#",
  ] {
    check(html_notice("Stock split", page.replace("#", words)), expected, finder)
  }

  for body in ["#\n--merger\n\nHi\n--merger--\n", "--merger\n\nHi\n--merger--\n#\n"] {
    header = "Subject: Stock split\nContent-Type: multipart/mixed; boundary=merger"
    check("{header}\n\n{body.replace("#", words)}", expected, finder)
  }

  for page in [
    "<style/>#",
    "<style>#",
    "<script src=a />#<script>go()</script>",
    "<!-- old <p>#</p>",
  ] {
    reason = "the message is damaged: its HTML leaves a style, a script or a comment open"
    check(html_notice("Stock split", page.replace("#", words)), reason, finder)
  }
}

test "a struck-out digit doesn't join its replacement" {
  check(html_notice("Notice", "A <del>2</del><ins>3</ins>-for-1 split"), struck_out, Finder.new())
}

test "a date reaches the row in any style but a struck-out one" {
  (markup, is_struck) = each(
    ("<s>#</s>", true),
    ("<STRIKE>#</STRIKE>", true),
    ("<del>#</del>", true),
    (`<span style="color: red; text-decoration: line-through">#</span>`, true),
    (`<style>.old { text-decoration: line-through }</style><span class="old">#</span>`, true),
    (`<style>.old { text-decoration: line-through }</style><span class="new">#</span>`, false),
    (`<span style="text-decoration: underline">#</span>`, false),
    ("<ins>#</ins>", false),
    ("<strong>#</strong>", false),
  )
  page = "Record date: " + markup.replace("#", "March 5, 2027")
  expected = if is_struck { struck_out } else { "dividend,,,,2027-03-05,," }
  check(html_notice("Dividend", page), expected, Finder.new())
}
