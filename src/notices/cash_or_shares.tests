// A dividend has a ratio only for shares that it pays.
import ../phrases { Finder }
import ./helpers { Count, both_dates, check, outcome, partial, with_record }

// Statements of what a depositary share stands for, which no dividend hands out.
fn depositary_ratios(first: Int, second: Int) -> List<Text> {
  [
    "ADR ratio {first}:{second}.",
    "The ADS ratio is {first}-for-{second}.",
    "It has a {first}:{second} GDR ratio.",
    "({first} ordinary shares per ADS)",
    "There are {first} shares per American Depositary Share.",
    "Ratio: {first} ADRs for every {second} shares",
    "Each ADS represents the right to receive {first} ordinary shares.",
    "For each ADS, holders will receive $1 ({first} ordinary shares per ADS).",
    "{first} ADSs can be exchanged for {second} shares.",
  ]
}

// Notices of a dividend that's paid only in cash, each with a number that counts no shares.
fn cash_dividends(number: Int) -> List<Text> {
  var found = List<Text>()
  for shares in [
    "on the Series # Preferred Shares",
    "on Class # shares",
    "on the Series\n# Preferred Shares",
    "for # Flags shares",
    "on the Series A-# Preferred Shares",
    "on the Series 2 and Series # Preferred Shares",
    "No. # on common shares",
    "No.# on the Series 3 shares",
    "number # on the units",
    "# on ordinary shares",
    "for # months on ordinary shares",
    "for Q# on common shares",
    "on Phillips # shares",
  ] {
    for wording in [
      "Cash dividend @ of $0.31 for each share.",
      "Dividend @: 31 cents for every share held.",
      "Cash dividend @ of thirty cents per share.",
    ] {
      found.push(wording.replace("@", shares))
    }
  }

  found.append([
    "Cash dividend of $0.31 on the Series # Preferred Shares for each share.",
    "Dividend. For each share, holders will receive $0.31 on the Series # Preferred Shares.",
    "Acme raises its Class A stock dividend #% to $0.21 per share.",
    "Acme cuts its Class B share dividend # percent, to 21 cents.",
    "Acme increased its Class A stock dividend #%. It's paid in cash.",
    "Class A stock dividend #% from $0.20 per share",
    "The Class A stock dividend will be #% higher, at $0.21 per share.",
    "A #% stock dividend hike, to $0.21 per share.",
    "A Class A stock dividend of #%, payable in cash.",
    "Acme raises its Class A stock dividend (#%) to $0.21.",
    "A Class A stock dividend of $0.21 per share. The payout ratio is 1:#.",
  ])
  found.map(text => text.replace("#", "{number}"))
}

test "a dividend has a ratio only if it pays shares" {
  (body, ratio) = each(
    ("Cash dividend on the Series 3 Preferred Shares of $0.31 for each share.", ","),
    ("Dividend No. 145 on common shares of $0.24 for each share.", ","),
    ("Acme raises its Class A stock dividend 5% to $0.21 per share, payable in cash.", ","),
    ("A cash dividend of $0.10 and a 1-for-20 share distribution.", "1,20"),
    ("A cash dividend of $0.10 and a 5% stock dividend.", "1,20"),
  )
  expect with_record(body) == "dividend,{ratio},,2027-03-05,,"
}

test "a cash dividend keeps its ratio only if shares are really on offer" {
  (offer, expected) = each(
    ("Holders choose cash or shares.", "dividend,1,20,,,,"),
    ("It's an optional dividend.", "dividend,1,20,,,,"),
    ("Scrip: no", "dividend,,,,,,"),
  )
  expect outcome("Cash dividend", "Ratio: 1:20\n\n{offer}") == expected
}

// Paid only in cash

test "a cash dividend has no ratio" {
  terms = each(
    "Cash dividend of USD 0.50 per ADS (five ordinary shares per ADS).",
    "Cash dividend of USD 0.50 per ADS. ADR ratio 1:2.",
    "Cash dividend of EUR 0.50, with a distribution ratio of 60 per cent of profit.",
  )
  expect outcome("Notice", "{terms} Record date: March 5, 2027.") == "dividend,,,,2027-03-05,,"
}

test "no other ratio in the notice changes a cash dividend's row" (first: u8, second: u8) {
  finder = Finder.new()
  others: List<Text> = [
    "Ratio: {first}-for-{second}\nDividend: as above",
    "Dividend: {first} ordinary shares per ADS",
    "The payout ratio is {first}:{second}.",
    "It has a distribution ratio of {first} per cent of profit.",
    "The notes have a conversion ratio of {first}.",
    "Each preferred share is convertible into {first} common shares.",
    "The conversion rate of {first} common shares for each preferred share is unchanged.",
    "Holders of {first} shares are entitled to $1 for each share.",
    "There's no scrip alternative. Ratio: {first} for {second}",
    "You may reinvest it in new shares. Ratio {first}:{second}. Ratio {second}:7.",
  ]
  for cash in [
    "Cash dividend",
    "Dividend of USD 0.50",
    "Final dividend of 12p",
    "Dividend of NOK 2.50 per share",
  ] {
    for ratio in depositary_ratios(first, second) + others {
      check(
        "Subject: {cash}\n\n{ratio}\n\n{both_dates}",
        "dividend,,,,2027-03-05,,2027-03-19",
        finder,
      )
    }
  }
}

test "no number in a cash dividend's notice becomes its ratio" (number: Count) {
  finder = Finder.new()
  for body in cash_dividends(number) { check("\n{body}", "dividend,,,,,,", finder) }
}

test "a tax rate or a rise isn't a dividend's ratio" {
  body = each("Stock dividend: 15% withholding tax applies.", "A 10% share dividend increase.")
  expect outcome("Notice", body) == "dividend,,,,,,"
}

// Paid in shares, with or without cash

test "a dividend that's paid in shares keeps its ratio" {
  terms = each(
    "Dane declared a dividend of one share for every 20 shares held.",
    "Elm declared a cash dividend of $0.10 and a 5% stock dividend.",
  )
  expect outcome("Notice", "{terms} Record date: March 5, 2027.") == "dividend,1,20,,2027-03-05,,"
}

test "a dividend in shares keeps its own ratio, beside cash or a depositary ratio" (held: Count) {
  finder = Finder.new()
  for shares in [
    "Acme declared a dividend of one share for every {held} shares held.",
    "It declared a dividend of one ADS for every {held} ordinary shares.",
    "Holders get $0.10 and one share for every {held} held.",
    "For every {held} shares, holders will receive one share.",
    "It's paid at the rate of one share for every {held} shares, par value $0.01.",
    "Holders receive one ADS for every {held} ordinary shares.",
    "It's a 1-for-{held} dividend.",
    "Cash: no\nStock dividend: yes\nRatio 1:{held}",
    "Bonus issue\nRatio 1:{held}",
    "The scrip dividend has a ratio of 1 for {held}.",
    "It's payable in common stock, at a ratio of 1:{held}.",
    "Old shares: {held}\nNew shares: 1",
  ] {
    for other in depositary_ratios(5, 2) + ["A cash dividend of $0.10 comes with it."] {
      check("Subject: Dividend\n\n{shares}\n\n{other}", "dividend,1,{held},,,,", finder)
    }
  }
}

test "shares that come with cash keep their ratio" (held: Count) {
  finder = Finder.new()
  for shares in [
    "a 1-for-# share distribution",
    "a 1 for # stock distribution",
    "a 1:# common share distribution",
    "a 1-for-#\ndistribution of new shares",
    "a 1-for-# bonus",
    "a 1-for-# distribution of Acme shares",
    "a 1-for-# Class A share distribution",
    "a share distribution of 1 for #",
    "a share distribution at a ratio of 1:#",
    "a distribution of shares on a 1-for-# basis",
    "one share of 10p for every # shares",
    "a stock dividend of one share for every # shares, with fractions payable in cash",
  ] {
    for cash in [
      "A cash dividend of $0.10",
      "A cash dividend on the Series 3 Preferred Shares of $0.31 for each share,",
      "Acme raises its Class A stock dividend 5% to $0.21 per share,",
    ] {
      check("\n{cash} and {shares.replace("#", "{held}")}.", "dividend,1,{held},,,,", finder)
    }
  }
}

test "a rise, a price or a label beside shares that are paid doesn't take their ratio" {
  (body, expected) = each(
    ("Acme raises its cash dividend and declares a 5% stock dividend.", "dividend,1,20,,,,"),
    ("Acme raises its stock dividend 5% to 6%.", partial("5%")),
    ("A 5% stock dividend, payable in cash or shares.", "dividend,1,20,,,,"),
    ("A stock dividend of 5% to holders of $1 shares.", "dividend,1,20,,,,"),
    ("Dividend. Holders get 2 shares of 10p for each share.", "dividend,2,1,,,,"),
    ("Dividend. Acme allots 2 shares and $1 for each share.", "dividend,2,1,,,,"),
    ("Dividend No. 145 of one share for every 20 shares.", "dividend,1,20,,,,"),
    ("Cash dividend and one Series 3 share for each share.", partial("3 share for each share")),
  )
  expect outcome("Notice", body) == expected
}

test "a percentage beside 'share distribution' isn't read, as README.md warns" {
  expect outcome("Notice", "A cash dividend of $0.10 and a 5% share distribution.")
    == "dividend,,,,,,"
}
