// A notice that may be of a reverse split is never booked as a plain split.
import ../catalog
import ../phrases { Finder }
import ./helpers {
  Count, check, dividend_row, may_be_reverse, outcome, outcome_of, plain_dividend, plain_split,
  split_row, with_about, with_record,
}

const unread_factor = "a number follows 'factor' or 'ratio', but can't be read as the split's ratio"
const denies_reverse = "it names a reverse split, but also says that it isn't one"

// What a notice of a stock split may go on to say, and whether that may mean a reverse split.
table Remark    | text: Str                                      | is_sign: Bool {
  phrase        | "Acme had a share rollback."                   | true
  word          | "Acme makes reverse osmosis filters."          | true
  industry      | "Risks include consolidation in our industry." | true
  verb          | "Acme is combining its shares."                | true
  short_form    | "See the R-S notice."                          | true
  ratio         | "It's 1-for-10."                               | true
  colon         | "It's a 1:10 split."                           | true
  sentence      | "Every ten shares will become one share."      | true
  captions      | "Old shares: 10\nNew shares: 1"                | true
  limit         | "It's up to 1-for-50."                         | true
  unreadable    | "It's one-for-two-and-a-half."                 | true
  year          | "Ratio: 1 for 2027"                            | true
  factor        | "Factor: 0.1"                                  | true
  fraction      | "The ratio was 1/10."                          | true
  nothing       | "Acme makes valves."                           | false
  look_alike    | "Its consolidated earnings rose."              | false
  other_factors | "Risk factors are in note 3."                  | false
}

// A phrase for a reverse split

test "R/S is a reverse split" {
  expect outcome("Notice", "Acme R/S. Stock split effective March 8, 2027.")
    == "reverse split,,,,,, effective 2027-03-08"
  expect outcome(
    "Notice",
    "Gum declared a 2-for-1 stock split. See I.R.S. Form 8937. The face value is Rs. 10.",
  ) == "split,2,1,,,,"
}

test "a shortened reverse split isn't a plain split" {
  wording = each("Rev. Split", "rev. stock split", "RVS. SPLIT", "RevSplit")
  expect outcome("Stock split", "Event: {wording}") == "reverse split,,,,,,"
}

test "every phrase for a reverse split outranks a split, however it's laid out" {
  finder = Finder.new()
  gap = each(" ", "-", "\n> ", "\u{a0}")
  for phrase in catalog.phrases() {
    if phrase.meaning is not :event(:reverse_split) { continue }
    wording = phrase.text.replace(" / ", "/").replace(" ", gap).upper_ascii()
    check("Subject: Stock split\n\nThe split: {wording}.\n", "reverse split,,,,,,", finder)
  }
}

// A hint of one

test "consolidating shares isn't a plain split" {
  expect outcome("10:1 stock split", "Acme is consolidating its shares.") == may_be_reverse
}

test "no form of a verb for gathering shares leaves a plain split" {
  finder = Finder.new()
  (base, present, past, gerund) = each(
    ("consolidate", "consolidates", "consolidated", "consolidating"),
    ("combine", "combines", "combined", "combining"),
    ("regroup", "regroups", "regrouped", "regrouping"),
    ("merge", "merges", "merged", "merging"),
  )
  for shares in ["shares", "its stock", "the outstanding ordinary shares", "every ten units"] {
    for body in [
      "Acme would {base} {shares}.",
      "Acme {present} {shares}.",
      "Acme has {past} {shares}.",
      "Acme is {gerund} {shares}.",
      "{shares} of Acme are being {past} on Monday.",
    ] {
      found = outcome_of("Subject: 10:1 stock split\n\n{body}", finder)
      expect found == may_be_reverse or found == "reverse split,1,10,,,,"
    }
  }
}

test "no short or broken name for a reverse split leaves a plain split" {
  name = each("R-S", "R.S. split", "RS split", "rev. 10:1 split", "reversal split", "revers split")
  expect outcome("10:1 stock split", "Event: {name}") == may_be_reverse
}

test "look-alikes of those words leave a split its row" {
  body = each(
    "Our consolidated earnings per share will be restated.",
    "The combined value of your shares stays the same.",
    "Acme is consolidating two offices. Its shares keep their symbol.",
    "See Rev. Rul. 2004-78, or form I-R-S 8937.",
    "The face value of Rs 10 is split.",
  )
  expect outcome("10:1 stock split", body) == "split,10,1,,,,"
}

// A ratio or a factor that may remove shares

test "a split whose old shares outnumber the new goes to review" {
  expect outcome("Notice", "Bolt 10:1 stock split. Ten old shares will become one new share.")
    == "two ratios: 10-for-1 and 1-for-10"
  expect outcome("Stock split", each("Old shares: 10\nNew shares: 1", "Ratio (old:new) 10:1"))
    == "a split can't be 1-for-10"
  expect outcome("Stock split", each("Old shares: 1\nNew shares: 10", "Ratio (old:new) 1:10"))
    == "split,10,1,,,,"
}

test "a count of eight digits isn't lost as a date" {
  expect outcome("Stock split", "Old shares: 20000000\nNew shares: 2000000")
    == "a split can't be 1-for-10"
}

test "a split isn't booked the wrong way round" {
  (body, expected) = each(
    ("Split factor: 0.1", unread_factor),
    ("Ratio: 1/10", unread_factor),
    ("This is a stock split, not a reverse split. Ratio: 2:1.", denies_reverse),
    ("This is not a share consolidation.", denies_reverse),
  )
  expect outcome("Stock split", "{body}\nRecord date: March 5, 2027") == expected
}

test "a fraction after factor or ratio isn't missed" {
  expect with_record(each("Stock split. Factor: ½", "Stock split; the ratio was 1/10."))
    == unread_factor
}

test "a number after factor or ratio keeps only a plain split with no ratio from its row" (
  first: Count,
  second: Count,
) {
  finder = Finder.new()
  numbers: List<Text> = ["{first}", "0.{first}", ".{first}", "{first}/{second}", "one tenth"]
  for number in numbers {
    for wording in [
      "Factor: #",
      "Ratio #",
      "Adjustment factor = #x",
      "It has a ratio of #.",
      "The factor for the event will be about #.",
      "The ratio has been set at #.",
      "Factor (per share):\n#",
      "| Ratio | | # |",
      "| Factor | | Symbol |\n| # | | ACME |",
    ] {
      body = wording.replace("#", number)
      check("Subject: Stock split\n\n{body}", unread_factor, finder)
      check("Subject: 4-for-1 stock split\n\n{body}", "split,4,1,,,,", finder)
      check("Subject: Reverse split\n\n{body}", "reverse split,,,,,,", finder)
      check("Subject: Spin-off\n\n{body}", "spinoff,,,,,,", finder)
    }
  }
}

test "no fraction after factor or ratio leaves a plain split, whatever leads to it" {
  finder = Finder.new()
  fraction = each("½", "⅒", "1/10", "0.1", ".1", "one-tenth", "a tenth", "half")
  for lead in ["Factor:", "The ratio was", "The factor was originally", "The ratio is now just"] {
    for ending in ["", "."] {
      check("Subject: Stock split\n\n{lead} {fraction}{ending}", unread_factor, finder)
    }
  }
}

test "a ratio with a colon isn't passed over as a time of day" {
  body = each("The ratio was 1:10.", "The ratio was originally 1:10.", "Factor: 2:25")
  expect outcome("Stock split", body) == unread_factor
}

test "a split whose ratio is still to come keeps its row" {
  body = each(
    "Ratio: TBD\nShares: 100",
    "The ratio will be announced in 2 weeks.",
    "The ratio will be set on March 1, 2027.",
    "The factor will be published at 5:00 p.m.",
    "The factor will be published at 17:00, or by 1:30 pm.",
    "The ratio will be set by 17:00.",
    "Price is one factor. 100 holders agreed.",
  )
  expect outcome("Stock split", body) == "split,,,,,,"
}

// A denial

test "no name for a reverse split gets a row once it's denied" {
  finder = Finder.new()
  denial = each(
    "It's not a #.",
    "It isn't an #.",
    "It's NOT\n> a \"#\".",
    "It's not a 1-for-2 #.",
    "It's neither a tax nor a #.",
    "It's a split rather than a #.",
    "There is no #.",
  )
  for phrase in catalog.phrases() {
    if phrase.meaning is not :event(:reverse_split) { continue }

    body = denial.replace("#", phrase.text.replace(" / ", "/"))
    check("Subject: 2:1 stock split\n\n{body}", denies_reverse, finder)
  }

  for name in ["consolidation", "R-S", "reverse 2:1 split"] {
    check("Subject: Reverse split\n\n{denial.replace("#", name)}", denies_reverse, finder)
  }
}

test "a reverse split that denies something else keeps its row" {
  body = each(
    "It's a reverse split, not a forward split.",
    "It's not a split but a reverse split.",
    "This is not a vote on the reverse split.",
    "No post-consolidation fractions will be issued.",
  )
  expect outcome("2:1 stock split", body) == "reverse split,1,2,,,,"
}

// In boilerplate

test "a reverse split in boilerplate stops a plain split, and no other event" {
  about = each(
    "Acme had a reverse split in 2020.",
    "Acme had a share rollback.",
    "Acme had an R/S.",
    "Acme had a reverse (1:10) split.",
    "Acme had a re-verse stock-split.",
    "Acme had a ReverseStockSplit.",
    "Acme had a one-for-ten consolidation.",
    "Acme had a consolidation of its Class A shares.",
    "Acme consolidated its shares.",
    "Acme was formed by a 1-for-3 merger, effective January 4, 2021.",
  )
  expect with_about(each(plain_split, "A stock split."), about) == may_be_reverse
  expect with_about(plain_dividend, about) == dividend_row
  expect with_about("A 1-for-5 reverse split.", about) == "reverse split,1,5,,,,"
}

test "so does one that runs on into the next paragraph" {
  expect with_about(plain_split, "Acme once had a reverse\n\nsplit.") == may_be_reverse
}

test "other senses of reverse and consolidation count in boilerplate too" {
  sentence = each(
    "Acme has made reverse osmosis filters for 40 years. Its stock is listed.",
    "Risks include consolidation in our industry.",
  )
  expect with_about(plain_split, sentence) == may_be_reverse
  expect with_about("{plain_split} {sentence}", "Valves.") == may_be_reverse
}

test "a reverse split in a split's forward-looking statements isn't passed over" {
  (body, statement) = each(
    ("The board approved a stock split.", "Risks include the effect of the 1-for-10 split."),
    ("The board approved a stock split.", "Risks include the effect of the consolidation."),
    ("The board approved a stock split.", "Every ten shares will become one share."),
    ("Acme declared a 2-for-1 stock split.", "Risks include industry consolidation."),
  )
  heading = "Record date: March 5, 2027\n\nForward-Looking Statements"
  expect outcome("Notice", "{body}\n{heading}\n{statement}") == may_be_reverse
  expect outcome("Notice", "A cash dividend.\n{heading}\n{statement}") == dividend_row
}

test "a factor in boilerplate stops only a plain split with no ratio" {
  about = "Its debt ratio is 2."
  expect with_about("A stock split.", about) == may_be_reverse
  expect with_about(plain_split, about) == split_row
  expect with_about(plain_dividend, about) == dividend_row
}

test "what stops a plain split as a possible reverse split does so in boilerplate too" (
  remarks: List<Remark>,
) {
  for remark in Remark.all {
    text =
      (remarks.filter(other => not other.is_sign) + [remark]).map(each => copy each.text).join("\n")
    expect (outcome("Notice", "A stock split. {text}") != "split,,,,,,") == remark.is_sign
    expect with_about("A stock split.", text)
      == if remark.is_sign { may_be_reverse } else { "split,,,,,," }
  }

  text = remarks.map(remark => copy remark.text).join("\n")
  expect (with_about("A stock split.", text) == "split,,,,,,")
    == (outcome("Notice", "A stock split. {text}") == "split,,,,,,")
}
