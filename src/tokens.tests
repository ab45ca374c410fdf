fn texts(text: Str) -> Text {
  folded = fold(text)
  tokenize(folded).map(token => token.text).join(" ")
}

fn gaps(text: Str) -> List<Gap> { tokenize(text).map(token => token.gap) }
fn stop_count(text: Str) -> Int { tokenize(text).count(token => token.kind is :stop) }

test "words, digits and marks are apart" {
  expect texts("A 2-for-1 SPLIT, 05MAR2027") == "a 2 - for - 1 split , 05 mar 2027"
  expect texts(" \r\n") == ""
}

test "typography and quoting don't change the tokens" {
  expect texts("Re\u{ad}verse\u{a0}Split") == "reverse split"
  expect texts("1\u{2011}for\u{2013}5 \u{201c}Date\u{201d}") == `1 - for - 5 " date "`
  expect texts("ＳＰＬＩＴ ２") == "split 2"
  expect texts("> > reverse\r\n> > split") == "reverse split"
  expect texts("Société 1½") == "société 1 ½"
}

test "each token knows what came before it" {
  expect gaps("a b-c\r\nd\n>\n> e") == [:paragraph, :space, :joined, :joined, :line, :paragraph]
  expect gaps("date:\n\nsoon") == [:paragraph, :joined, :line]
}

test "only a period that ends a sentence is a stop" {
  expect stop_count("acme inc. pays $0.25 at 5 p.m. on mar. 5") == 0
  expect stop_count("record date ...... soon") == 0
  expect stop_count("it pays in 2027. really? yes.") == 3
}

test "no text is lost but the blanks" (text: Text) {
  folded = fold(text)
  kept = tokenize(folded).map(token => token.text).join("")
  expect kept.char_list() == folded.chars.filter(c => not c.is_space() and c != '>')
}
