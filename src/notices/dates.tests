// A row has the one date that its notice gives for each role, and any doubt means review.
import ../catalog
import ../events { Role }
import ../phrases { Finder }
import ./helpers {
  both_dates, check, dividend_row, dividend_with, live_dividend, outcome, outcome_of,
  plain_dividend, with_about,
}

// Ways to give a date, where # stands for it, with the roles that each gives it.
fn date_wordings() -> List<(Text, List<Role>)> {
  record: List<Text> = [
    "Record date: #",
    "It goes to holders of record on #.",
    "Each record holder as of # is entitled.",
    "The record holder(s) as of # will get it.",
    "Record holders as of the close of business on # are entitled.",
    "Record holders of Acme stock as of # are entitled.",
    "We use the list of record holders as of #.",
    "Only holders registered on # are entitled.",
    "Shareholders registered at 5:00 p.m. on # are entitled.",
    "Holders registered on the register on # are entitled.",
    "Holders on the books on # are entitled.",
    "Holders of record on the books at the close of business on # are entitled.",
    "Rec. Dt. #",
    ":98A::RDTE//#",
  ]
  ex: List<Text> = [
    "Ex-date: #",
    "Ex-div dt: #",
    ":98A::XDTE//#",
    "The shares will go ex on #.",
    "The stock goes ex on #.",
    "The shares will go ex-dividend on #.",
    "The shares will trade ex on Friday, #.",
    "The shares begin trading ex on #.",
  ]
  payment: List<Text> = [
    "Pay date: #",
    "PayDt #",
    ":98A::PAYD//#",
    "It's distributed on #.",
    "Payment will occur on #.",
    "Payment is expected to occur on or about #.",
    "The distribution is expected to occur on #.",
    "The distribution will take place on #.",
  ]
  ex_and_record: List<Text> = [
    "Ex/Record Date: #",
    "Ex-/Rec. date: #",
    "Record / Ex-Dividend Date: #",
    "Ex/Record Dt: #",
    "Ex/Record: #",
    "Ex & record date: #",
    "| Ex/Record Date |\n| # |",
    "The ex-date and record date is #.",
    "The ex-dividend and record date is #.",
    "The ex-dividend and the record date is #.",
    "The record and ex-dividend date will be #.",
  ]
  record.map(text => (text, List.filled(1, Role.record)))
    + ex.map(text => (text, List.filled(1, Role.ex)))
    + payment.map(text => (text, List.filled(1, Role.payment)))
    + ex_and_record.map(text => (text, List.filled(1, Role.ex) + [Role.record]))
}

fn runs_on(date: Str) -> Text {
  "the record date '{date}' is followed by digits that may change it"
}

// Wordings that give a role its date

test "a date in a sentence, or one for two roles, reaches the row" {
  expect outcome(
    "Cash dividend",
    "Record holders as of March 5, 2027 are entitled. The shares will trade ex on March 4, 2027. "
      + "Payment will occur on March 19, 2027.",
  ) == "dividend,,,,2027-03-05,2027-03-04,2027-03-19"
  expect outcome("Cash dividend", "Ex/Record Date: March 5, 2027\nPay Date: March 19, 2027")
    == "dividend,,,,2027-03-05,2027-03-05,2027-03-19"
  expect outcome("Cash dividend", "The ex-dividend and record date is March 4, 2027.")
    == "dividend,,,,2027-03-04,2027-03-04,"
  expect outcome(
    "Dane spin-off",
    "Holders registered on March 19, 2027 will receive one share of Elm for every four shares held. "
      + "The distribution is expected to occur on April 2, 2027.",
  ) == "spinoff,1,4,,2027-03-19,,2027-04-02"
}

test "short labels, the books and SWIFT's fields give a row its dates" {
  expect outcome(
    "Dividend",
    "Ex dt: March 4, 2027\nRecord dt: March 5, 2027\nPay dt: March 19, 2027",
  ) == "dividend,,,,2027-03-05,2027-03-04,2027-03-19"
  expect outcome("Dividend", "It goes to holders on the books on March 5, 2027.")
    == "dividend,,,,2027-03-05,,"
  expect outcome(
    "MT564",
    """
      :23G:NEWM
      :22F::CAEV//DVCA
      :98A::ANOU//20270201
      :98A::XDTE//20270304
      :98A::RDTE//20270305
      :98A::PAYD//20270319
      :98A::VALU//20270322
      :92F::GRSS//USD0,25
      """,
  ) == "dividend,,,2027-02-01,2027-03-05,2027-03-04,2027-03-19"
}

test "dt reads as date does, in every label and layout" {
  finder = Finder.new()
  layout = each(
    "#: March 8, 2027",
    "The # is March 8, 2027.",
    "March 8, 2027 (the #)",
    "#: 3/8",
    "Record date: March 5, 2027\n# March 8, 2027",
    "# | Pay date\nMarch 8, 2027 | March 19, 2027",
  )
  for phrase in catalog.phrases() {
    if not " {phrase.text} ".contains(" date ") { continue }

    notice = "Subject: Dividend\n\n{layout}"
    expected = outcome_of(notice.replace("#", phrase.text), finder)
    check(notice.replace("#", " {phrase.text} ".replace(" date ", " dt ").trim()), expected, finder)
  }
}

test "no other field of a SWIFT message changes its dates" {
  finder = Finder.new()
  fields: List<Text> = [
    ":98A::ANOU//20270201",
    ":98C::XDTE//20270304080000",
    ":98A::RDTE//20270305",
    ":98E::PAYD//20270319170000,5/0100",
  ]
  at = each(0..=4)
  for other in [
    ":98A::VALU//20270322",
    ":98C::PREP//20270202093000",
    ":98B::EFFD//UKWN",
    ":69A::PWAL//20270301/20270315",
    ":20C::CORP//20270301",
    ":70E::ADTX//FOR THE YEAR TO 31 DECEMBER 2026",
  ] {
    for gap in ["\n", " ", "\n> "] {
      body = (fields[..at] + [other] + fields[at..]).join(gap)
      expected = "dividend,,,2027-02-01,2027-03-05,2027-03-04,2027-03-19"
      check("Subject: Dividend\n\n{body}", expected, finder)
    }
  }

  check("Subject: Dividend\n\n:98B::RDTE//UKWN\n:98A::VALU//20270322", "dividend,,,,,,", finder)
}

test "words that only look like a date's label give no date" {
  text = each(
    "Record holders must vote by March 8, 2027.",
    "Holders registered in Canada must file by March 8, 2027.",
    "Record holders as of that date will get a statement by March 8, 2027.",
    "Ex:\nRecord date: March 5, 2027",
    "The shares trade ex-dividend and the record date is March 5, 2027.",
  )
  expect outcome("Cash dividend", "{both_dates}\n\n{text}") == "dividend,,,,2027-03-05,,2027-03-19"
}

test "look-alikes of those wordings give no date" {
  finder = Finder.new()
  for text in [
    "The debt stays on the books until March 8, 2027.",
    "It is March 8, 2027 when we next report.",
    "We meet soon. It is on March 8, 2027.",
    "It is March 19.",
    "On the record date 100 shares were held.",
    "Record date for DT: March 5, 2027",
  ] {
    check(dividend_with(text), live_dividend, finder)
  }

  check(
    dividend_with("Holders on the books of Acme on March 8, 2027 are entitled."),
    "two record dates: 2027-03-05 and 2027-03-08",
    finder,
  )
  check("Subject: Dividend\n\nRecord date for DT: 5 March 2027", "dividend,,,,2027-03-05,,", finder)
}

// Two dates for one role

test "a second date in a sentence goes to review" {
  expect outcome(
    "Cash dividend",
    "Record date: March 5, 2027\n\n" + each(
      "Each record holder as of March 8, 2027 is entitled.",
      "Only holders registered on March 8, 2027 are entitled.",
    ),
  ) == "two record dates: 2027-03-05 and 2027-03-08"
  expect outcome(
    "Cash dividend",
    "Ex-date: March 5, 2027\n\nThe shares will go ex on March 8, 2027.",
  ) == "two ex dates: 2027-03-05 and 2027-03-08"
  expect outcome("Cash dividend", "{both_dates}\n\nPayment will occur on March 22, 2027.")
    == "two payment dates: 2027-03-19 and 2027-03-22"
  expect outcome(
    "Cash dividend",
    "Ex/Record Date: March 5, 2027\n\nThe ex-dividend date is March 4, 2027.",
  ) == "two ex dates: 2027-03-05 and 2027-03-04"
  expect outcome(
    "Cash dividend",
    "{both_dates}\n\nEach record holder as of March 5, 2027 is entitled.",
  ) == "dividend,,,,2027-03-05,,2027-03-19"
}

test "a second record date in other words goes to review" {
  two_dates = "two record dates: 2027-03-05 and 2027-03-08"
  (second, expected) = each(
    ("\nRecord dt: March 8, 2027", two_dates),
    (". Holders on the books on March 8, 2027 will be paid.", two_dates),
    ("\n:98A::RDTE//20270308", two_dates),
    ("\nRecord date 8 3 2027", "the record date '8 3 2027' can't be read"),
    (". That is wrong. It is March 8.", "two record dates: 2027-03-05 and march 8"),
  )
  expect outcome("Cash dividend", "Record date: March 5, 2027{second}") == expected
}

test "any two wordings give their roles' dates, or a review if they differ for a role" {
  finder = Finder.new()
  second_day = each(5, 8)
  for (first, first_roles) in date_wordings() {
    for (second, second_roles) in date_wordings() {
      body = first.replace("#", "March 5, 2027")
        + "\n\n"
        + second.replace("#", "March {second_day}, 2027")
      cells = Role.all.map(role => {
        if first_roles.has(role) {
          "2027-03-05"
        } else if second_roles.has(role) {
          "2027-03-0{second_day}"
        } else {
          ""
        }
      })

      found = outcome_of("Subject: Cash dividend\n\n{body}", finder)
      if second_day != 5 and first_roles.any(role => second_roles.has(role)) {
        expect first_roles.any(role => found == "two {role.name} dates: 2027-03-05 and 2027-03-08")
      } else if second_day != 5 and first_roles.has(:payment) and second_roles.has(:record) {
        expect found == "the payment date 2027-03-05 is before the record date 2027-03-08"
      } else {
        expect "{body} => {found}" == "{body} => dividend,,,{cells.join(",")}"
      }
    }
  }
}

test "a second date for a role stops the row, wherever the two are" {
  (second, reason) = each(
    ("March 8, 2027", "two record dates: 2027-03-05 and 2027-03-08"),
    ("March 8", "two record dates: 2027-03-05 and march 8"),
    ("03/08/2027", "the record date '03/08/2027' can be read in more than one order"),
  )
  expect with_about(plain_dividend, "Record date: {second}") == reason
  expect outcome("Notice", "About Acme\nRecord date: {second}\n\n{plain_dividend}") == reason
  expect with_about("A dividend.", "{plain_dividend}\nRecord date: {second}") == reason
}

test "two dates in boilerplate can differ though neither can be read" {
  expect with_about("A dividend.", "Ex-date: 03/04/2027\nEx-date: 05/06/2027")
    == "the ex date '03/04/2027' can be read in more than one order"
}

test "boilerplate may repeat a date, but can't complete one" {
  expect with_about(plain_dividend, "Record date: {each("5 Mar 2027", "March 5")}") == dividend_row
  expect with_about("A dividend. Record date: March 5", "Record date: March 5, 2027")
    == "the record date 'march 5' has no year"
}

// Dates that can't be read

test "no wording hides a date that can't be read" {
  finder = Finder.new()
  for (wording, roles) in date_wordings() {
    found = outcome_of("Subject: Cash dividend\n\n{wording.replace("#", "03/04/2027")}", finder)
    expect roles.any(role => found.starts_with("the {role.name} date '03/04/2027' "))
  }

  wording = each(
    "Record holders as of",
    "Holders registered on",
    "Ex/Record Date:",
    "Shares go ex on",
    "Payment will occur on",
  )
  expect outcome("Cash dividend", "{wording} 3/8").ends_with(" date '3/8' can't be read")
}

test "a date in digits is never passed over, whatever parts them" (day: u8, month: u8) {
  finder = Finder.new()
  (d, m) = (Int(day) % 28 + 1, Int(month) % 12 + 1)
  for (wording, roles) in date_wordings() {
    for gap in [" ", " / ", " - ", ". "] {
      for date in ["{d}{gap}{m}{gap}2027", "2027{gap}{m}{gap}{d}"] {
        found = outcome_of("Subject: Dividend\n\n{wording.replace("#", date)}", finder)
        expect roles.any(role => found == "the {role.name} date '{date}' can't be read")
      }
    }
  }

  for date in ["{d} {m} 27", "{d}.{m}", "19991231", "{d.zero_pad(2)}{m.zero_pad(2)}27"] {
    for label in ["Record date ", ":98A::RDTE//"] {
      check("Subject: Dividend\n\n{label}{date}", "the record date '{date}' can't be read", finder)
    }
  }
}

test "a date with two years goes to review" {
  expect outcome("Dividend", "Record date: March 5, 2027/2028") == runs_on("march 5, 2027")
}

test "a time isn't taken for a year" {
  expect outcome("Dividend", "Record date: 5 March 1700 GMT") == runs_on("5 march")
}

test "what follows a date sends it to review exactly when it may change the date" {
  finder = Finder.new()
  stated = "Subject: Dividend\n\nRecord date: March 5, 2027\n\nRecord date: "
  full: List<Text> = ["march 5, 2027", "5 march 2027", "2027-03-05", "05-mar-27"]
  short: List<Text> = ["march 5", "5th march"]
  for date in full + short {
    for tail in [" or 8", " or 3/8", "/8"] { check(stated + date + tail, runs_on(date), finder) }

    for tail in [
      "", ".", " at 17:00", ", 5:00 p.m.", " or March 5", "\n\n1000 shares", " (note 2)",
    ] {
      check(stated + date + tail, "dividend,,,,2027-03-05,,", finder)
    }
  }

  for date in full {
    for tail in ["/2028", "-2028"] { check(stated + date + tail, runs_on(date), finder) }
  }

  for date in short {
    for tail in [", 28", " '28", ", 20277", " or 8, 2027", " and 8", " 2000 hrs", ", 1000 shares"] {
      check(stated + date + tail, runs_on(date), finder)
    }

    for tail in ["/2028", "-2028", " of 2028"] {
      check(stated + date + tail, "two record dates: 2027-03-05 and 2028-03-05", finder)
    }

    check("{stated}{date}, 5% stock dividend", "dividend,1,20,,2027-03-05,,", finder)
  }
}

// Dates that the notice disowns

test "a date that the notice denies doesn't reach the row" {
  expect outcome("Dividend", "It will not be paid on March 19, 2027.")
    == "the payment date 'march 19, 2027' may be for something else"
}

test "the words before a label can put its date in doubt" {
  finder = Finder.new()
  role = each(Role.all)
  doubt = "the {role.name} date 'march 5, 2027' may be for something else"
  for wording in [
    "Previous # date: @",
    "The original # date was @.",
    "Last year's # date was @.",
    "Old # date: @",
    "Mailing | # date\n@ | TBD",
    "| Mailing | | # date |\n| @ | | TBD |",
  ] {
    body = wording.replace("#", role.name).replace("@", "March 5, 2027")
    check("Subject: Dividend\n\n{body}", doubt, finder)
  }

  cells = Role.all.map(column => if column == role { "2027-03-05" } else { "" }).join(",")
  for wording in [
    "Ratio: as previous\n# date: @",
    "It's the same as last year. The # date is @.",
    "New # date: @",
    "AT&T # date: @",
    "| Acme | | # date | | @ |",
    "| Acme |\n| # date |\n| @ |",
  ] {
    body = wording.replace("#", role.name).replace("@", "March 5, 2027")
    check("Subject: Dividend\n\n{body}", "dividend,,,{cells}", finder)
  }
}

test "a denied or past payment isn't this one's" {
  lead = each(
    "It won't be paid on",
    "It is not\npayable on",
    "It is no longer payable on",
    "Last year's dividend was paid on",
    "The previous dividend was paid on",
  )
  expect outcome("Dividend", "{lead} March 19, 2027.")
    == "the payment date 'march 19, 2027' may be for something else"
}

// The limits on a row's dates

test "a role's date has to be in the years 2000 to 2099" {
  finder = Finder.new()
  role = each(Role.all)
  for (written, date) in [
    ("March 5, 0027", "0027-03-05"),
    ("1999-12-31", "1999-12-31"),
    ("2100-01-01", "2100-01-01"),
    ("31 December 9999", "9999-12-31"),
  ] {
    reason = "the {role.name} date {date} is outside the years 2000 to 2099"
    check("Subject: Dividend\n\n{role.name} date: {written}", reason, finder)
  }
}

test "the first and last years keep their row, and so does an old date with no role" {
  expect outcome("Dividend", "Record date: 2000-01-01\nPay date: 2099-12-31")
    == "dividend,,,,2000-01-01,,2099-12-31"
  expect outcome("Dividend", "Ivy was founded on March 5, 1952.\n\nRecord date: March 5, 2027")
    == "dividend,,,,2027-03-05,,"
}

test "the ex date can be 180 days before or after the record date, and no more" {
  (ex, is_near) =
    each(("2026-09-05", false), ("2026-09-06", true), ("2027-09-01", true), ("2027-09-02", false))
  expected = if is_near {
    "dividend,,,,2027-03-05,{ex},"
  } else {
    "the ex date {ex} is more than 180 days from the record date 2027-03-05"
  }

  expect outcome("Dividend", "Record date: March 5, 2027\nEx-date: {ex}") == expected
}
