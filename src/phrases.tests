import ./tokens

// Returns the tokens of each phrase that's found.
fn found_in(text: Str) -> List<Text> {
  folded = tokens.fold(text)
  all = tokens.tokenize(folded)
  Finder.new().find_all(all).map(found => all[found.start..found.end].map(t => t.text).join(" "))
}

test "the longest phrase wins" {
  expect found_in("A Reverse Stock Split of shares") == ["reverse stock split", "split of shares"]
  expect found_in("a de-merger") == ["de - merger"]
}

test "a phrase is found across marks and lines, but not across sentences" {
  expect found_in("a reverse-\n> split") == ["reverse - split"]
  expect found_in("Know your rights. Issue 5 is out.") == []
}

test "a phrase doesn't match part of a word" { expect found_in("Splitsville emerger") == [] }

test "phrases that touch are all found" {
  expect found_in("merger merger spinoff") == ["merger", "merger", "spinoff"]
}

test "every phrase in the catalog is found whole, with its own meaning" {
  finder = Finder.new()
  for phrase in catalog.phrases() {
    all = tokens.tokenize(phrase.text)
    expect finder.find_all(all) == [Found { start: 0, end: all.size, meaning: phrase.meaning }]
  }
}

test "a quoted subject doesn't run into the Date field below it" {
  expect found_in("Subject: Notice of payment\nDate: today") == ["payment", "date"]
  expect found_in("Payment\nDate: today") == ["payment date"]
}
