import ./notices/helpers {
  dividend_row, may_be_reverse, outcome, plain_dividend, plain_split, split_row, with_about,
}

test "boilerplate gives no event, ratio or date, and raises no doubt of its own" {
  about = each(
    "Acme was formed by a 3-for-1 merger, effective January 4, 2021.",
    "Acme pays a quarterly dividend of $1, and had a 5% stock dividend and a 2-for-1 split.",
    "Its plan was announced on May 3, 1996.",
    "Ex-date: March 4, 2027. The ex-date is 4 March 2027. Pay date: February 30, 2027",
    "Acme moved to Ohio on May 3, 2026.",
    "Each Class B share can be converted into one Class A share.",
  )
  expect with_about(plain_dividend, about) == dividend_row
  expect with_about("A stock split.", about) == "split,,,,,,"
  expect with_about("Revenue rose.", about) == "no event phrase was found"
}

test "a notice whose only event phrase is in boilerplate is unclassified, whatever that says" {
  about =
    each("The dividend has been cancelled.", "A reverse split.", "{plain_dividend}, or 8 Mar 2027")
  expect with_about("Revenue rose.", about) == "no event phrase was found"
}

test "the text on both sides of boilerplate is one text, but isn't joined" {
  expect with_about(plain_dividend, "Dividends are to be paid.\n\nIt should be March 8, 2027.")
    == "two record dates: 2027-03-05 and 2027-03-08"
  expect with_about("A dividend. Record date:", "Valves.\n\nMarch 8, 2027") == "dividend,,,,,,"
}

test "a reverse split in boilerplate stops a plain split, and no other event" {
  about = each(
    "Acme had a reverse split in 2020.",
    "Acme had a share rollback.",
    "Acme had an R/S.",
    "Acme had a reverse (1:10) split.",
    "Acme had a re-verse stock-split.",
    "Acme had a ReverseStockSplit.",
    "Acme had a one-for-ten consolidation.",
    "Acme had a consolidation of its Class A shares.",
    "Acme consolidated its shares.",
    "Acme was formed by a 1-for-3 merger, effective January 4, 2021.",
  )
  expect with_about(each(plain_split, "A stock split."), about) == may_be_reverse
  expect with_about(plain_dividend, about) == dividend_row
  expect with_about("A 1-for-5 reverse split.", about) == "reverse split,1,5,,,,"
}

test "so does one that runs on into the next paragraph" {
  expect with_about(plain_split, "Acme once had a reverse\n\nsplit.") == may_be_reverse
}

test "a factor in boilerplate stops only a plain split with no ratio" {
  about = "Its debt ratio is 2."
  expect with_about("A stock split.", about) == may_be_reverse
  expect with_about(plain_split, about) == split_row
  expect with_about(plain_dividend, about) == dividend_row
}

test "other senses of reverse and consolidation count in boilerplate too" {
  sentence = each(
    "Acme has made reverse osmosis filters for 40 years. Its stock is listed.",
    "Risks include consolidation in our industry.",
  )
  expect with_about(plain_split, sentence) == may_be_reverse
  expect with_about("{plain_split} {sentence}", "Valves.") == may_be_reverse
}

test "a second date for a role stops the row, wherever the two are" {
  (second, reason) = each(
    ("March 8, 2027", "two record dates: 2027-03-05 and 2027-03-08"),
    ("March 8", "two record dates: 2027-03-05 and march 8"),
    ("03/08/2027", "the record date '03/08/2027' can be read in more than one order"),
  )
  expect with_about(plain_dividend, "Record date: {second}") == reason
  expect outcome("Notice", "About Acme\nRecord date: {second}\n\n{plain_dividend}") == reason
  expect with_about("A dividend.", "{plain_dividend}\nRecord date: {second}") == reason
}

test "two dates in boilerplate can differ though neither can be read" {
  expect with_about("A dividend.", "Ex-date: 03/04/2027\nEx-date: 05/06/2027")
    == "the ex date '03/04/2027' can be read in more than one order"
}

test "boilerplate may repeat a date, but can't complete one" {
  expect with_about(plain_dividend, "Record date: {each("5 Mar 2027", "March 5")}") == dividend_row
  expect with_about("A dividend. Record date: March 5", "Record date: March 5, 2027")
    == "the record date 'march 5' has no year"
}

test "a reverse split in a split's forward-looking statements isn't passed over" {
  (body, statement) = each(
    ("The board approved a stock split.", "Risks include the effect of the 1-for-10 split."),
    ("The board approved a stock split.", "Risks include the effect of the consolidation."),
    ("The board approved a stock split.", "Every ten shares will become one share."),
    ("Acme declared a 2-for-1 stock split.", "Risks include industry consolidation."),
  )
  heading = "Record date: March 5, 2027\n\nForward-Looking Statements"
  expect outcome("Notice", "{body}\n{heading}\n{statement}") == may_be_reverse
  expect outcome("Notice", "A cash dividend.\n{heading}\n{statement}") == dividend_row
}

// What a notice of a stock split may go on to say, and whether that may mean a reverse split.
table Remark    | text: Str                                      | is_sign: Bool {
  phrase        | "Acme had a share rollback."                   | true
  word          | "Acme makes reverse osmosis filters."          | true
  industry      | "Risks include consolidation in our industry." | true
  verb          | "Acme is combining its shares."                | true
  short_form    | "See the R-S notice."                          | true
  ratio         | "It's 1-for-10."                               | true
  colon         | "It's a 1:10 split."                           | true
  sentence      | "Every ten shares will become one share."      | true
  captions      | "Old shares: 10\nNew shares: 1"                | true
  limit         | "It's up to 1-for-50."                         | true
  unreadable    | "It's one-for-two-and-a-half."                 | true
  year          | "Ratio: 1 for 2027"                            | true
  factor        | "Factor: 0.1"                                  | true
  fraction      | "The ratio was 1/10."                          | true
  nothing       | "Acme makes valves."                           | false
  look_alike    | "Its consolidated earnings rose."              | false
  other_factors | "Risk factors are in note 3."                  | false
}

test "what stops a plain split as a possible reverse split does so in boilerplate too" (
  remarks: List<Remark>,
) {
  for remark in Remark.all {
    text =
      (remarks.filter(other => not other.is_sign) + [remark]).map(each => copy each.text).join("\n")
    expect (outcome("Notice", "A stock split. {text}") != "split,,,,,,") == remark.is_sign
    expect with_about("A stock split.", text)
      == if remark.is_sign { may_be_reverse } else { "split,,,,,," }
  }

  text = remarks.map(remark => copy remark.text).join("\n")
  expect (with_about("A stock split.", text) == "split,,,,,,")
    == (outcome("Notice", "A stock split. {text}") == "split,,,,,,")
}
