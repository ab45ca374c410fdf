// A corrected date is never lost, so the old one is never booked in its place.
import ../events { Role }
import ../phrases { Finder }
import ./helpers {
  both_dates, check, dividend_row, html_notice, outcome, outcome_of, plain_dividend,
}

fn unplaced(date: Str) -> Text {
  "a correction gives the date '{date}', but doesn't say what it's for"
}

const quoted_notice = "> Acme declared a cash dividend.\n> Record date: March 5, 2027."

const corrections: [Str] = [
  "Correction: #",
  "CORRECTION - #.",
  "Correction\n\n#",
  "Erratum: #",
  "Important correction - #",
  "Correction:\nDate: #",
  "Correction: a date of # applies.",
  "Please read #.",
  "Correction: it should be #.",
  "Correction: the date is #.",
  "Correction: not March 5, 2027 but #.",
  "Correction to our notice of February 1, 2027: #",
  "Correction: our notice was wrong. Please use #.",
  "Please note a correction: #",
  "That was wrong. It should be #.",
  "The date should have read #.",
  "It is now #.",
  "That is wrong. It is #.",
  "It will be # instead.",
  "It's on #, not March 5.",
  "The new date is #.",
  "Correct dt: #",
  "This has been changed to #.",
  "We have moved it from March 5, 2027 to #.",
  "Correction: the ratio stands, but the date should be #.",
]

// Messages that have `text` in each place, beside a dividend with a record date of March 5.
fn placings(text: Str) -> List<Text> {
  notice = quoted_notice.replace("> ", "")
  parts = "Content-Type: multipart/mixed; boundary=b\n\n--b\n\n"
  [
    "\n{text}\n\n{quoted_notice}",
    "\n{text}\n{notice}",
    "\n{notice}\n\n{text}",
    "\n{notice}\n\nAbout Acme\n{text.replace("\n\n", "\n")}",
    "\nAbout Acme\nDividends are payable quarterly. {text.replace("\n\n", ": ")}\n\n{notice}",
    "Subject: {text.replace("\n\n", ": ").replace("\n", " ")}\n\n{notice}",
    "{parts}{text}\n--b\nContent-Type: message/rfc822\n\nSubject: Acme\n\n{notice}\n--b--",
    html_notice("Acme", "<p>{text}</p><blockquote>{notice}</blockquote>"),
  ]
}

// After a role's label

test "a correction in the next sentence goes to review" {
  expect outcome(
    "Dividend",
    "The record date of March 5, 2027 was wrong. It should be March 8, 2027.",
  ) == "two record dates: 2027-03-05 and 2027-03-08"
}

test "no correction is overlooked, for any role and however its date is written" {
  finder = Finder.new()
  role = each(Role.all)
  stated = "Subject: Dividend\n\nThe {role.name} date is March 5, 2027.\n\n"
  for correction in [
    "That was wrong. It should be #.",
    "It should have read #.",
    "It is now #.",
    "That is wrong. It is #.",
    "It is #",
    "It's #!",
    "New dt: #",
    "It will be # instead.",
    "The new date is #.",
    "Correct date: #",
    "This has been changed to #.",
    "The {role.name} date has been changed to #.",
    "The {role.name} date is changed to the following date: #",
    "Revised {role.name} date - #",
    "The {role.name} date (revised): #",
  ] {
    expected = "two {role.name} dates: 2027-03-05 and 2027-03-08"
    check(stated + correction.replace("#", "March 8, 2027"), expected, finder)
    for date in ["3/8", "8th"] {
      written = if date == "8th" { "the 8th" } else { date }
      expected_reason = "the {role.name} date '{date}' can't be read"
      check(stated + correction.replace("#", written), expected_reason, finder)
    }
  }
}

test "a correction that names its role gives that date" {
  expect outcome("Notice", "Correction: the payment date is March 22, 2027.\n\n{quoted_notice}")
    == "dividend,,,,2027-03-05,,2027-03-22"
}

// With no role

test "a correction that names no role isn't lost" {
  notice = quoted_notice.replace("> ", "")
  body = each(
    "Correction: it should be March 8, 2027.\n\n{quoted_notice}",
    "{notice}\n\nAbout Acme\nCorrection: it should be March 8, 2027.",
    "{notice}\n\nCorrection: March 8, 2027.",
  )
  expect outcome("Acme notice", body) == unplaced("march 8, 2027")
}

test "wherever a correction stands, it stops the row exactly when its date is new" {
  finder = Finder.new()
  correction = each(corrections)
  for date in ["March 8, 2027", "Monday, 8 March", "2027-03-08", "03/08/2027", "March 5, 2028"] {
    for message in placings(correction.replace("#", date)) {
      has_row = outcome_of(message, finder).starts_with("dividend,")
      expect "{message} => {has_row}" == "{message} => false"
    }
  }

  for date in ["March 5, 2027", "5 March"] {
    for message in placings(correction.replace("#", date)) {
      check(message, "dividend,,,,2027-03-05,,", finder)
    }
  }
}

test "a correction may give a date that the row has for another role, unless it follows a label" {
  stated = "Ex-date: March 4, 2027\nRecord date: March 5, 2027"
  row = "dividend,,,,2027-03-05,2027-03-04,"
  (body, expected) = each(
    ("Correction: March 4, 2027\n\n{stated}", copy row),
    ("Correction: March 3, 2027\n\n{stated}", unplaced("march 3, 2027")),
    ("{stated}. It should be March 4, 2027.", "two record dates: 2027-03-05 and 2027-03-04"),
    ("{stated}\n\nThe annual meeting has been moved to May 12, 2027.", copy row),
  )
  expect outcome("Cash dividend", body) == expected
}

test "a correction's date needn't be readable, or have another to correct" {
  (text, date) = each(
    ("Correction: 3/8", "3/8"),
    ("It should be the 8th.", "8th"),
    ("Correction: February 30, 2027", "february 30, 2027"),
  )
  expect outcome("Cash dividend", text) == unplaced(date)
}

test "loose words correct a date only after a label, and plain ones anywhere" {
  second = "two record dates: 2027-03-05 and 2027-03-08"
  no_role = unplaced("march 8, 2027")
  (text, below, above) = each(
    ("The later date is March 8, 2027.", copy second, "{dividend_row}"),
    ("It was amended on March 8, 2027.", copy second, "{dividend_row}"),
    ("The new date is March 8, 2027.", copy second, copy no_role),
    ("It was amended to March 8, 2027.", copy second, copy no_role),
    ("We meant March 8, 2027.", copy no_role, copy no_role),
    ("Use March 8, 2027, not March 5.", copy no_role, copy no_role),
  )
  expect outcome("Notice", "{plain_dividend}.\n\n{text}") == below
  expect outcome("Notice", "{text}\n\n{plain_dividend}.") == above
}

// What isn't a correction of the row

test "digits that correct nothing leave the row alone" {
  text = each(
    "On the record date, 1/2 of the holders were abroad.",
    "The record date is the 5th business day of the month.",
    "Our line is open 24/7.",
    "Call us, now 24/7.",
    "Results should be out by March 8, 2027.",
    "The vote is changed to 2/3 of the shares.",
  )
  expect outcome("Cash dividend", "{both_dates}\n\n{text}") == "dividend,,,,2027-03-05,,2027-03-19"
}

test "a date that corrects nothing, or something else, leaves the row alone" {
  finder = Finder.new()
  notice = quoted_notice.replace("> ", "")
  text = each(
    "Correction: the amount is $0.25.",
    "Correction to our notice of February 1, 2027: the amount is $0.25.",
    "Correction: the meeting is on March 8, 2027.",
    "Correction: the amount is $0.25.\nOn Mon, Feb 1, 2027, Bob wrote:",
    "Subject: Correction\nDate: Mon, 1 Feb 2027",
    "The meeting has been moved from March 1, 2027 to March 8, 2027.",
    "Acme moved to Ohio on May 3, 2026.",
    "See our report, as amended on May 3, 2026.",
    "Prices fell in the market correction on March 9, 2020.",
    "Last revised: January 1, 2026",
    "The payout ratio should be 1/2.",
  )
  for body in ["{text}\n\n{quoted_notice}", "{notice}\n\nAbout Acme\n{text}"] {
    check("\n{body}", "dividend,,,,2027-03-05,,", finder)
  }
}

test "a corrected effective date leaves the row alone" {
  finder = Finder.new()
  text = "Correction: it's effective March 8, 2027."
  check("\n{text}\n\n{quoted_notice}", "dividend,,,,2027-03-05,, effective 2027-03-08", finder)
  notice = quoted_notice.replace("> ", "")
  check("\n{notice}\n\nAbout Acme\n{text}", "dividend,,,,2027-03-05,,", finder)
}
