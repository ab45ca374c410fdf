// A notice that calls off its event gets no row, and small print keeps its row.
import ../catalog
import ../phrases { Finder }
import ./helpers {
  both_dates, called_off, check, dividend_with, live_dividend, outcome, outcome_of, plain_dividend,
  plain_split, split_row, with_about, with_record,
}

// The forms of one verb for stopping an event.
type Verb { base: Str, present: Str, past: Str, participle: Str, gerund: Str, noun: Str }

fn stopping_verbs() -> List<Verb> {
  [
    ["cancel", "cancels", "cancelled", "cancelled", "cancelling", "cancellation"],
    ["cancel", "cancels", "canceled", "canceled", "canceling", "cancelation"],
    ["withdraw", "withdraws", "withdrew", "withdrawn", "withdrawing", "withdrawal"],
    ["terminate", "terminates", "terminated", "terminated", "terminating", "termination"],
    ["suspend", "suspends", "suspended", "suspended", "suspending", "suspension"],
    ["abandon", "abandons", "abandoned", "abandoned", "abandoning", "abandonment"],
    ["rescind", "rescinds", "rescinded", "rescinded", "rescinding", "rescission"],
    ["postpone", "postpones", "postponed", "postponed", "postponing", "postponement"],
    ["reject", "rejects", "rejected", "rejected", "rejecting", "rejection"],
    ["lapse", "lapses", "lapsed", "lapsed", "lapsing", "lapse"],
    ["scrap", "scraps", "scrapped", "scrapped", "scrapping", "scrapping"],
    ["revoke", "revokes", "revoked", "revoked", "revoking", "revocation"],
    ["call off", "calls off", "called off", "called off", "calling off", "calling off"],
  ].map(([base, present, past, participle, gerund, noun]) => {
    Verb { base, present, past, participle, gerund, noun }
  })
}

const event_names: [Str] = [
  "quarterly dividend",
  "$0.25 per share special dividend",
  "5% stock dividend",
  "two for one stock split",
  "previously announced 1-for-10 reverse split",
  "consolidation of shares",
  "merger agreement",
  "planned spin-off of Bolt",
  "rights offering",
]

const share_names: [Str] = [
  "the Class B shares",
  "the Class A shares",
  "Class A common stock",
  "the Class A-1 units",
  "its Series A Preferred Stock",
  "the A shares",
  "Acme's \"A\" ordinary shares",
  "Acme A shares",
  "the Class B and Class A shares",
  "the Class A, Class B and Class C shares",
  "the Class A common stock and the Class B common stock",
  "the common stock, Series B Preferred Stock and Series C Preferred Stock",
  "Acme, Inc. common stock",
  "Acme, Inc.'s shares",
  "Acme Co., Ltd. ordinary shares",
  "Acme Partners, L.P. units",
  "Acme, LLC units",
  "Acme S.A. shares",
  "Acme A/S shares",
  "Acme (NYSE: ACM) common stock",
  "its 1,000,000 shares",
]

// In a subject

test "a subject can call off the event" {
  subject = each(
    "CANCELLED: Acme cash dividend",
    "Acme and Bolt terminate merger agreement",
    "Cole suspends quarterly dividend",
    "Withdrawal of Dane rights offering",
  )
  expect outcome(subject, both_dates) == called_off
}

test "every form of every stopping verb calls off the event in a subject" {
  finder = Finder.new()
  for verb in stopping_verbs() {
    for form in [verb.base, verb.present, verb.past, verb.participle, verb.gerund, verb.noun] {
      subject = "Subject: Acme dividend [{form.upper_ascii()}]"
      expect outcome_of("{subject}\n\n{both_dates}", finder) == called_off
      expect outcome_of("Subject: FW\n\n> {subject}\n> {both_dates}", finder) == called_off
      expect outcome_of("Content-Type: message/rfc822\n\n{subject}\n\nSorry.", finder) == called_off
    }
  }
}

// In the text

test "the text can call off the event" {
  body = each(
    "Acme has cancelled its 1-for-10 reverse stock split. The record date was March 5, 2027.",
    "Bolt cash dividend\nStatus: CANCELLED\nRecord date: March 5, 2027",
    "Cole and Dane have mutually agreed to terminate their merger agreement.",
    "Elm is suspending its quarterly dividend.",
    "The Board does not recommend a final dividend for 2026.",
    "The board decided not to pay an interim dividend.",
  )
  expect outcome("Update", body) == called_off
}

test "a dead event gets no row" {
  (subject, body) = each(
    ("Acme merger", "Shareholders rejected the merger."),
    ("Bolt rights issue", "The rights issue has lapsed.\nRecord date: March 5, 2027"),
    ("Cole update", "The Board has scrapped the final dividend."),
    ("Dane cash dividend", "The dividend has been revoked."),
    ("Elm stock split", "The 2-for-1 stock split will not go ahead."),
    ("Fir stock split", "Fir has decided against the 2-for-1 stock split."),
    ("Gum update", "Gum has suspended until further notice its dividend."),
    ("MT564", ":23G:CANC\n:22F::CAEV//DVCA\n:98A::RDTE//20270305"),
    ("REVOKED: Hay cash dividend", "Record date: March 5, 2027"),
  )
  expect outcome(subject, body) == called_off
}

test "rarer wordings call off the event too" {
  body = each(
    "Acme has withdrawn from the merger.",
    "Acme planned a merger, but has abandoned it.",
    "Acme has terminated the agreement.",
    "Acme has withdrawn its rights\noffering.",
  )
  expect outcome("Merger", body) == called_off
}

test "no event gets a row once the text says that it's stopped" {
  finder = Finder.new()
  verb = each(stopping_verbs())
  for event in event_names {
    for body in [
      "Acme has {verb.participle} its {event}.",
      "On May 5, 2027 Acme {verb.past} the {event}, and may try again.",
      "Acme is {verb.gerund} its share buyback and its {event}.",
      "Acme is {verb.gerund} its {event} and can think again if prices rise.",
      "Acme has {verb.participle}, with immediate effect, its {event}.",
      "Acme has {verb.participle} until further notice its {event}.",
      "Acme {verb.past} with immediate effect the {event}.",
      "Acme will {verb.base} until March 5, 2028 its {event}.",
      "We wrote about the {event}. The above has been {verb.participle}.",
      "Acme {verb.present}\n{event}",
      "The Board has agreed to {verb.base} the {event}.",
      "Acme exercised its right to {verb.base} the {event}.",
      "Acme will {verb.base} its {event}, so call us if you need to.",
      "Acme announces the {verb.noun} of its {event}.",
      "The {event} on the common shares is being {verb.participle}.",
      "If you hold shares, note that the {event} was {verb.participle}.",
      "The {event}, which needed two votes, will be {verb.participle}.",
      "Acme proposed a {event}. It is now {verb.participle}.",
      "We wrote about the {event}. The parties have agreed to {verb.base}.",
      "Event: {event}\nFees: may apply\nStatus: {verb.participle.upper_ascii()}\nRef: 7",
      "| Event | | {event} |\n| Status | | {verb.participle} |",
      "*** {verb.participle} ***\nAcme {event}",
    ] {
      check("Subject: Update\n\n{body}", called_off, finder)
    }
  }
}

test "no event gets a row once it lapses, won't go ahead or is decided against" {
  finder = Finder.new()
  event = each(event_names)
  for text in [
    "The {event} has lapsed.",
    "The {event} has now lapsed and the money will be returned.",
    "The {event} lapsed on Monday.",
    "As the conditions were not met, the {event} will lapse.",
    "The {event} lapses today.",
    "The {event} will not go ahead.",
    "The {event} won't go ahead.",
    "The {event} did not go ahead.",
    "The {event} isn't going ahead.",
    "The {event} will not be going ahead.",
    "The {event} will no longer go ahead.",
    "The {event} cannot go ahead.",
    "Acme has decided not to go ahead with the {event}.",
    "Acme has decided against the {event}.",
    "Acme decides against a {event}.",
    "Acme decided against proceeding with its {event}.",
    "Acme decided against going ahead with the {event}.",
    "The {event} was decided against.",
  ] {
    check("Subject: Update\n\n{text}", called_off, finder)
    check("Subject: {text}\n\n{both_dates}", called_off, finder)
  }

  notice = "Subject: {event}\n\n{both_dates}\n\n"
  for small_print in [
    "Rights not taken up will lapse.",
    "Rights not taken up will lapse and the {event} will close.",
    "Rights not taken up in the {event} will lapse.",
    "Rights can be sold, but will otherwise lapse.",
    "Unclaimed dividends will lapse after 12 years.",
    "Any offer not accepted will lapse.",
    "Lapsed rights will be sold after the {event}.",
    "Dividends that are not claimed will lapse.",
    "Holders will vote to approve or reject the {event}.",
    "The {event} will lapse on April 5, 2027 if the vote fails.",
    "The {event} may lapse.",
    "The {event} will lapse unless holders approve.",
    "If the {event} lapses, we will write again.",
    "The {event} may not go ahead.",
    "The {event} will not go ahead without approval.",
    "If holders reject the {event}, it will not go ahead.",
    "Acme may decide against the {event}.",
    "Acme has not decided against the {event}.",
    "Acme has decided against a buyback.",
    "Late applications for the {event} will be rejected.",
    "A later proxy will revoke any earlier proxy for the {event}.",
  ] {
    check(notice + small_print, outcome_of(notice, finder), finder)
  }
}

test "every called-off phrase counts in a subject or by itself, and not after an if" {
  finder = Finder.new()
  for phrase in catalog.phrases() {
    if phrase.meaning is not :stop_phrase { continue }

    check("Subject: Dividend: if {phrase.text}\n\n{both_dates}", called_off, finder)
    check(dividend_with("> Subject: If {phrase.text}"), called_off, finder)
    check(dividend_with("{phrase.text}."), called_off, finder)
    check(dividend_with("We will write if {phrase.text}."), live_dividend, finder)
  }
}

test "a called-off phrase isn't excused by the small print around it" {
  finder = Finder.new()
  for statement in [
    "the offering has been postponed",
    "the record date for the shares has been postponed",
    "the share exchange has been postponed",
    "the bonus shares will be postponed",
    "the vote and trading have been postponed",
    "payment has been withdrawn",
    "the offering will not proceed",
    "Acme can no longer proceed",
    "Acme chose not to proceed",
    "no dividend will be paid",
    "no dividend will be paid on the common shares",
    "no dividend will be paid on the new shares or the old shares",
    "there is no dividend for 2026",
    "Acme will pay no dividend in order to buy its own plant",
    "Acme will pay no dividend in order to buy its own shares",
    "Acme may face losses and pays no dividend",
    "at its May meeting the Board recommended no dividend",
    "Acme may borrow following termination of the merger",
    "we announce the termination of the merger agreement",
    "we regret the postponement of the record date for the shares",
  ] {
    for setting in [
      "#.",
      "As you may know, #.",
      "Acme made no profit, so #.",
      "We would like to say that #.",
      "Whether or not you voted, #.",
      "In any case, #.",
      "If you sent a form please ignore it because #.",
      "Tax: 15% if you live abroad\n#",
      "Ratio: 2 new shares\n#",
      "Shares rose but #.",
      "#, so call us if you need to.",
      "# and we will write if that changes.",
      "#\nIf you have questions, call us.",
      "#\nTreasury shares: 100",
    ] {
      check(dividend_with(setting.replace("#", statement)), called_off, finder)
    }
  }

  check(dividend_with("Call us if you have questions about the postponement."), called_off, finder)
  check(dividend_with("Subject - postponement"), called_off, finder)
  check(dividend_with("Postponed: no new date is set."), called_off, finder)
}

test "a SWIFT message's function says whether its event is live" {
  (function, is_live) = each(
    ("NEWM", true),
    ("REPL", true),
    ("RMDR", true),
    ("CANC", false),
    ("CANC/COPY", false),
    ("WITH", false),
  )
  expected = if is_live { "dividend,,,,,," } else { called_off }
  expect outcome("MT564", ":20C::SEME//7\n:23G:{function}\n:22F::CAEV//DVCA") == expected
}

// A dividend that's declined

test "a dividend that will not be paid gets no row" {
  expect outcome("Dividend", "{both_dates}\n\nThe dividend will not be paid.") == called_off
}

test "no kind of dividend gets a row once it's declined" {
  finder = Finder.new()
  for kind in [
    "a dividend",
    "a final dividend",
    "an interim dividend",
    "a special cash dividend",
    "a second interim dividend",
    "a fourth-quarter dividend",
    "any dividend",
    "a stock dividend",
    "a scrip dividend",
    "an in-kind dividend",
    "the preferred stock dividend",
    "a cash distribution",
    "dividends",
  ] {
    for refusal in [
      "does not recommend",
      "doesn't recommend the payment of",
      "is not recommending",
      "decided not to pay",
      "has resolved to not declare",
      "will not be paying",
    ] {
      body = "The Board {refusal} {kind} for 2026."
      check("Subject: Dividend\n\n{body}", called_off, finder)
    }
  }
}

test "no kind of dividend gets a row once it's declined, in either voice" {
  finder = Finder.new()
  kind = each(
    "dividend",
    "final dividend",
    "special cash dividend",
    "stock dividend",
    "cash distribution",
  )
  notice = "Subject: {kind}\n\n{both_dates}\n\n"
  for verb in ["paid", "declared", "recommended", "proposed"] {
    for text in [
      "The {kind} will not be {verb}.",
      "The {kind} for 2026 won't be {verb} this year.",
      "A {kind} has not been {verb} for 2026.",
      "The {kind} is not being {verb}, as profits fell.",
      "The {kind} will no longer be {verb}.",
      "No {kind} will be {verb}.",
      "No {kind} has been {verb} for the quarter.",
      "Acme cannot pay a {kind}.",
      "Acme will no longer pay a {kind}.",
    ] {
      check(notice + text, called_off, finder)
    }
  }

  for small_print in [
    "The {kind} will not be paid on treasury shares.",
    "The {kind} will not be paid to holders abroad.",
    "The {kind} will not be paid if the vote fails.",
    "If the {kind} is not paid, we will write again.",
    "The {kind} may not be paid.",
    "Interest on the {kind} will not be paid.",
    "No fee on the {kind} will be paid.",
    "No interest will be paid.",
    "No further {kind} will be paid this year.",
    "A {kind} of less than $1 will not be paid, but carried forward.",
    "An unclaimed {kind} will not be paid.",
  ] {
    check(notice + small_print, "dividend,,,,2027-03-05,,2027-03-19", finder)
  }
}

// Small print

test "the small print of a live event keeps its row" {
  expect outcome("Elm cash dividend", both_dates) == "dividend,,,,2027-03-05,,2027-03-19"
  expect outcome(
    "Hay merger",
    "In the merger, each share will be cancelled and converted into 0.75 shares of Ivy.",
  ) == "merger,3,4,,,,"
  expect outcome(
    "Jet rights offering",
    "Record date: March 5, 2027\n\nJet may terminate the rights offering at any time.",
  ) == "rights issue,,,,2027-03-05,,"
}

test "rarer small print keeps its row" {
  body = each(
    "Acme has suspended its dividend policy.",
    "Acme will not pay a cash dividend on treasury shares.",
    "In the event the dividend is cancelled, we will write again.",
  )
  expect outcome("Cash dividend", body) == "dividend,,,,,,"
}

test "a lapse or a rejection in small print keeps its row" {
  expect outcome("Ivy notice", "This is a 1 for 4 rights issue. Rights not taken up will lapse.")
    == "rights issue,1,4,,,,"
  expect outcome(
    "Jet merger",
    "Holders get 2 shares for each share. If shareholders reject the merger, it will not go ahead.",
  ) == "merger,2,1,,,,"
}

test "small print doesn't change a live event's row" {
  finder = Finder.new()
  event = each(event_names)
  notice = "Subject: Acme Terminals {event}\n\n{both_dates}\n\n"
  row = outcome_of(notice, finder)
  expect row.ends_with(",2027-03-05,,2027-03-19")
  for verb in stopping_verbs() {
    small_print: List<Text> = [
      "Acme may, in its sole discretion, extend or {verb.base} the {event}.",
      "Acme reserves the right to {verb.base} the {event} at any time.",
      "Acme does not intend to {verb.base} the {event}.",
      "Acme will {verb.base} the {event} if it isn't approved.",
      "To {verb.base} your election for the {event}, write to us.",
      "Acme is {verb.gerund} its share repurchase plan after the {event}.",
      "Acme is not {verb.gerund} the {event}.",
      "Upon the {event} each share will be {verb.participle} and converted into cash.",
      "Acme {verb.present} its forecast and keeps the {event}.",
      "Following the deal Acme shares will be {verb.participle}.",
      "The {event} will result in each share being {verb.participle}.",
      "Shares held in treasury before the {event} are {verb.participle}.",
      "Trading in the {event} will be {verb.participle} for an hour.",
      "The {event} may be amended or {verb.participle} by the Board.",
      "If the {event} is {verb.participle}, your money comes back.",
      "The {event} has not been {verb.participle}.",
      "Acme has {verb.participle} 1,000 treasury shares ahead of the {event}.",
      "Old certificates: {verb.participle}\n{verb.noun} rights: none\n{verb.participle}: no",
    ]

    for text in small_print { check(notice + text, row, finder) }
  }
}

test "a called-off phrase keeps its row in small print" {
  finder = Finder.new()
  for text in [
    "The offering may be postponed.",
    "If the underwriting agreement is terminated, the offering will not proceed.",
    "If the underwriting\nagreement is terminated,\nthe offering\nwill not proceed.",
    "Risks include any event that could give rise to the termination of the merger.",
    "No dividend will be paid on treasury shares.",
    "No dividend is payable on shares held in treasury.",
    "No dividend will be paid to holders who sell early.",
    "No dividend will be paid on the company's own shares.",
    "No dividend will be paid if the vote fails.",
    "Treasury shares carry no dividend.",
    "The offering may be called off.",
    "If the Board finds that costs rose, it will not proceed.",
    "It is possible that the offering will not proceed.",
    "Upon termination of the merger, a fee is payable.",
    "There is no dividend withholding tax.",
    "The Board may, in its discretion, decide not to proceed.",
    "Acme reserves the right not to proceed.",
    "It will not proceed unless holders approve.",
    "It will not proceed without their approval.",
    "Acme will not proceed with the share buyback.",
    "Should the offer be postponed, we will write again.",
    "It may be withdrawn or postponed.",
    "It has not been postponed.",
    "Proxies hold for any adjournment or postponement of the meeting.",
    "In the event of a postponement, we will write again.",
    "The dates are subject to postponement.",
    "Acme announces the postponement of trading.",
    "Trading in the\nshares has been suspended.",
    "The conference call has been postponed.",
  ] {
    check(dividend_with(text), live_dividend, finder)
  }
}

// However the shares or the amount are named

test "a class of shares, an amount or a company's name doesn't hide a cancellation" {
  body = each(
    "The 1-for-10 reverse split of the Class A shares has been cancelled.",
    "The dividend of $0.24 a share has been cancelled.",
    "The dividend on Series A Preferred Stock has been suspended.",
    "The reverse split of Acme, Inc. common stock has been cancelled.",
  )
  expect with_record(body) == called_off
}

test "Class A shares can be cancelled in small print" {
  expect with_record("In the merger, the Class A shares will be cancelled.")
    == "merger,,,,2027-03-05,,"
  expect with_record(
    "A 1-for-10 reverse split of the Class A shares. Fractional shares will be cancelled."
  ) == "reverse split,1,10,,2027-03-05,,"
}

test "a statement stops an event, or is small print, whatever the shares are called" {
  finder = Finder.new()
  name = each(share_names)
  for shares in [name, name.replace(" ", "\n> ")] {
    for event in ["dividend on", "reverse split of", "rights offering for"] {
      for stopped in [
        "The {event} {shares} has been cancelled.",
        "The {event} {shares} will be withdrawn.",
        "On Monday, the {event} {shares} was suspended.",
        "The record date for the {event} {shares} has been postponed.",
        "Acme has abandoned the {event} {shares}.",
      ] {
        check("Subject: Update\n\n{stopped}\n{both_dates}", called_off, finder)
      }
    }

    check(dividend_with("The dividend on {shares} will not be paid."), called_off, finder)
  }

  for small_print in [
    "Upon the merger, {name} will be cancelled.",
    "In the merger of {name}, each share will be cancelled.",
    "Trading in {name} will be suspended for the merger.",
    "The merger of {name} closes on Monday, and each share will be cancelled.",
    "The merger of {name} may be cancelled.",
    "A merger of {name}. Fractional shares will be cancelled.",
    "Merger of {name}\nFractional shares will be cancelled.",
    "Acme approved a merger of {name}, and the old certificates will be cancelled.",
    "A merger with Bolt, Inc. Treasury shares will be cancelled.",
  ] {
    check(
      "Subject: Update\n\n{small_print}\n{both_dates}",
      "merger,,,,2027-03-05,,2027-03-19",
      finder,
    )
  }
}

test "a comma in a name neither hides a cancellation nor ends its condition" {
  name = each(
    "Acme, Inc., common stock",
    "Smith, Jones & Co. stock",
    "Acme Credit Corp. stock",
    "the cumulative, redeemable preferred stock",
    "both the common stock and the preferred stock",
  )
  expect with_record("The dividend on {name} has been suspended.") == called_off
  expect with_record("If the dividend on Acme, Inc. stock has been suspended, we will write.")
    == "dividend,,,,2027-03-05,,"
}

test "a name that ends a headline doesn't hide the cancellation below it" {
  name = each("Acme, Inc.", "Acme (NYSE: ACM)", "Class A")
  expect with_record("To holders of shares of {name}\nDividend has been cancelled.") == called_off
}

test "a dividend can be stopped however its amount is worded" {
  finder = Finder.new()
  amount = each("$0.24", "24 cents", "24p", "0.24 USD", "0.24", "$1", "$1,000")
  for rate in [
    "per share", "a share", "a common share", "an ADS", "each share", "a Class A share",
  ] {
    for stopped in [
      "The dividend of {amount} {rate} has been cancelled.",
      "The dividend of {amount} {rate} will not be paid.",
      "The dividend of {amount}\na share has been cancelled.",
      "The {amount} {rate} dividend was withdrawn.",
      "Acme has cancelled its dividend of {amount} {rate}.",
    ] {
      check(dividend_with(stopped), called_off, finder)
    }

    small_print = "A dividend of {amount} {rate}\nUnclaimed cheques will be cancelled."
    check(dividend_with(small_print), live_dividend, finder)
  }

  for rate in ["per share", "a share"] {
    check(dividend_with("The dividend, {amount} {rate}, has been cancelled."), called_off, finder)
    check(dividend_with("Acme cancelled its {amount} {rate} one-off dividend."), called_off, finder)
  }
}

// In boilerplate

test "boilerplate can call off the notice's event" {
  (body, about) = each(
    (plain_dividend, "Acme has cancelled the dividend."),
    (plain_dividend, "Because of the merger, the payment has been postponed."),
    (plain_dividend, "Acme has cancelled its merger and its dividend."),
    (plain_dividend, "Status: CANCELLED"),
    (plain_split, "The stock split has been withdrawn."),
    ("A reverse split.", "Acme has abandoned the split."),
    ("A 5% stock dividend.", "Acme has abandoned the spin-off."),
    ("A merger.", "Acme has terminated the transaction."),
    ("A merger.", "Acme terminated the merger agreement."),
  )
  expect with_about(body, about) == called_off
}

test "another kind of event that it calls off, or its small print, doesn't count" {
  about = each(
    "Acme terminated its merger with Bolt in 2020.",
    "Acme suspended its dividend in 2020.",
    "Its rights offering has been withdrawn.",
    "The board may cancel the split.",
  )
  expect with_about(plain_split, about) == split_row
}
