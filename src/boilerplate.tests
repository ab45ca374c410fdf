fn one_line(text: Str) -> Text { text.words().list().join(" ") }

fn found_in(message: Str) -> List<Text> {
  separate(mail.texts(message), Finder.new()).boilerplate.map(passage => one_line(passage.text))
}

test "a heading ends at a colon or at the end of its line" {
  heading = each(
    "About Acme",
    "about Acme",
    "ABOUT ACME",
    "About Bolt Industries, Inc.",
    "About Acme Valve and Pump Company",
    "About Theravance",
    "About Émile",
    "About\u{a0}\u{200b}Acme",
    "About Dividend Reinvestment",
    "Forward-Looking Statements",
    "forward\u{2011}looking STATEMENTS",
    "Safe Harbor Statement",
    "One two three four five six Forward-Looking Statements",
    "One two three four five Safe Harbor Statement",
  )
  paragraph = heading + each("\n", " \r\n", ": ", " :\n", "\u{ff1a}") + "Small\nprint."
  expect found_in("\nNews.\n\n{paragraph}\n\nMore.") == [one_line(paragraph)]
}

test "nothing else is a heading" {
  line = each(
    "About",
    "About: Acme",
    "Aboutface Ltd",
    "All About Acme",
    "About our history",
    "About 3M",
    "About émile",
    "About The Plan",
    "ABOUT THE PLAN",
    "About Acme Valve and Pump Company Limited",
    "About Acme Stock Split",
    "About Acme's Spin-Off",
    "About Acme Bonus Issue",
    "One two three four five six seven Forward-Looking Statements",
    "One two three four five six Safe Harbor Statement",
    "Forward-Looking Statements follow",
    "Forward-Looking Statement",
    "Forward-Looking\nStatements",
    "Unsafe Harbor Statement",
    "Note: Forward-Looking Statements",
    "News.\nAbout Acme",
  )
  expect found_in("\n{line}\nSmall print.\n\n{line}\n\nMore.").is_empty()
}

test "a heading by itself takes the next paragraph, and no more" {
  heading = each("About Acme", "About Acme: ", "Safe Harbor Statement")
  expect found_in("\n{heading}\n\n\nSmall print.\n\nMore.") == [heading.trim(), "Small print."]
  expect found_in("\nAbout Bolt\n\n{heading}\n\nSmall print.\n\nMore.").size == 3
}

test "a line with only spaces or a reply's marks is blank" {
  (quote, blank) =
    each(("", " \t"), ("", "\r"), ("  ", "\u{a0}\u{200b}"), ("> ", ">"), (">>", "> >"))
  found = found_in("\n{quote}News.\n{blank}\n{quote}About Acme\n{quote}Valves.\n{blank}\nMore.")
  expect found == [one_line("{quote}About Acme {quote}Valves.")]
}

test "a subject is never boilerplate, and a heading doesn't reach into another part" {
  expect found_in("Subject: About Acme\n\nNews.").is_empty()
  expect found_in("Content-Type: message/rfc822\n\nSubject: About Acme: news\n\nHi").is_empty()
  expect found_in(
    "Content-Type: multipart/mixed; boundary=b\n\n--b\n\nAbout Acme\n--b\n\nHi\n--b--"
  ) == ["About Acme"]
}

table Paragraph | lines: Str                        | has_heading: Bool | is_alone: Bool {
  news          | "News."                           | false             | false
  late_heading  | "News.\nAbout Acme"               | false             | false
  about         | "About Acme\nValves."             | true              | false
  legal         | "Safe Harbor Statement: é risks." | true              | false
  lone_about    | "About Acme"                      | true              | true
  lone_legal    | "Forward-Looking Statements:"     | true              | true
}

fn check_parts(paragraphs: [Paragraph], message: Str) {
  var rest = List<Text>(), boilerplate = List<Text>()
  for at, paragraph in paragraphs {
    is_boilerplate = paragraph.has_heading or (at > 0 and paragraphs[at - 1].is_alone)
    if is_boilerplate { boilerplate.push(one_line(paragraph.lines)) }
    rest.push(one_line(if is_boilerplate { stand_in } else { paragraph.lines }))
  }

  parts = separate(mail.texts(message), Finder.new())
  expect parts.boilerplate.map(passage => one_line(passage.text)) == boilerplate
  expect parts.rest.map(passage => one_line(passage.text)).join("") == rest.join(" ")
}

test "plain text is parted as a simple model says" (paragraphs: List<Paragraph>) {
  check_parts(paragraphs, "\n" + paragraphs.map(paragraph => paragraph.lines).join("\n\n"))
}

test "any text can be parted" (before: Text, name: Text, after: Text) {
  parts = separate([Passage { text: "{before}\n\nAbout {name}\n\n{after}" }], Finder.new())
  expect parts.rest.size == 1
}

const html_type = "Content-Type: text/html\n\n"

test "HTML is parted as the same model says" (paragraphs: List<Paragraph>) {
  for (opening, closing) in [
    ("<p>", "</p>"),
    ("<P class=a><b>", "</b>"),
    ("<h1>", "</h1>"),
    ("<div><h6>\n", "<br></h6></div>"),
    ("<p><br>", "</p><p> </p>"),
  ] {
    // A blank line inside an element doesn't end it.
    texts = paragraphs.map(paragraph => paragraph.lines.replace("\n", "<br><br>"))
    check_parts(paragraphs, html_type + texts.map(text => opening + text + closing).join(""))
  }
}

test "only a paragraph or heading element can be boilerplate" {
  source = each(
    "About Acme<br>Valves.",
    "<div>About Acme</div><div>Valves.</div>",
    "<pre>About Acme\n\nValves.</pre>",
    "<p>News.</p>About Acme: valves.",
    "<p>About\nAcme\nis all that we have to say.</p>",
    "<p><img alt='About Acme: valves'>News.</p>",
    "<!--[if mso]>News.<![endif]--><!--[if mso]>About Acme: valves.<![endif]-->",
  )
  expect found_in(html_type + source).is_empty()
}

test "a paragraph with no end tag ends with its block, or at the next" {
  rest = each("", "</div>More.", "<div>More.", "</td><td>More.", "<ul><li>More.", "<hr>More.")
  expect found_in("{html_type}<p>About Acme: <i>valves</i>.{rest}") == ["About Acme: valves."]
}

test "a heading takes the next element only if no text comes between them" {
  (between, is_taken) = each(
    ("<p>&nbsp;</p>", true),
    ("</td></tr><tr><td>", true),
    ("<div>Valves.</div>", false),
    ("Valves.", false),
  )
  expect found_in("{html_type}<h3>About Acme</h3>{between}<p>Next.</p>").has("Next.") == is_taken
}

test "a comment that Outlook shows can have boilerplate" {
  expect found_in("{html_type}<!--[if mso]><p>About Acme: valves.<![endif]-->")
    == ["About Acme: valves."]
}
