// A notice's event is the one that its words plainly name.
import ../phrases { Finder }
import ./helpers { check, outcome }

const bare_split = "its only event phrase is 'split', with no date or ratio to show a share split"

// What a notice may say beside a bare "split", and whether that shows a split of shares.
table Sign     | text: Str                        | is_enough: Bool {
  record       | "Record date: March 5, 2027"     | true
  ex           | "Ex-date: March 4, 2027"         | true
  payment      | "Pay date: March 19, 2027"       | true
  hyphens      | "It's 3-for-2."                  | true
  counts       | "Old shares: 2\nNew shares: 3"   | true
  sentence     | "Get 3 shares for every 2 held." | true
  phrase       | "It's a stock split."            | true
  delivery     | "It's paid as a stock dividend." | true
  announcement | "Declared: February 1, 2027"     | false
  effective    | "Effective date: March 9, 2027"  | false
  colon        | "Sales are split 60:40."         | false
  ratio        | "Ratio: 3 : 2"                   | false
  look_alike   | "Prices are split-adjusted."     | false
}

test "a reverse split doesn't hide a stock dividend, or take its ratio" {
  expect outcome("Reverse split and 5% stock dividend", "The split takes effect on Monday.")
    == "it mentions both a dividend and a reverse split"
}

test "a company that splits in two isn't a stock split" {
  expect outcome("Notice", "Bolt will be split into two separate companies.") == "spinoff,,,,,,"
}

test "what a thing is split into decides the event" {
  finder = Finder.new()
  for count in ["two", "three", "four", "2"] {
    for kind in ["", "separate ", "independent ", "public ", "listed ", "publicly traded "] {
      for noun in ["companies", "businesses", "entities"] {
        check(
          "Subject: Notice\n\nBolt will split into {count} {kind}{noun}.",
          "spinoff,,,,,,",
          finder,
        )
      }
    }
  }

  check("Subject: Notice\n\nEach share is split into two separate shares.", "split,2,1,,,,", finder)
}

// A bare "split"

test "a split of revenue or of roles gets no row" {
  body = each(
    "Revenue is split 60:40 between Europe and Asia.",
    "The roles of chairman and chief executive will be split.",
  )
  expect outcome("Elm update", body) == bare_split
}

test "a bare split gets a row exactly when something shows that it's of shares" (
  signs: List<Sign>,
) {
  found = outcome("Acme split", signs.map(sign => sign.text).join("\n\n"))
  if signs.any(sign => sign.is_enough) {
    expect found.starts_with("split,")
  } else {
    expect found == bare_split
  }
}

test "any one sign settles a bare split, in the subject or the body" {
  sign = each(Sign.all)
  for found in [
    outcome("Acme split", sign.text),
    outcome(sign.text.replace("\n", " "), "A split."),
  ] {
    expect if sign.is_enough { found.starts_with("split,") } else { found == bare_split }
  }
}
