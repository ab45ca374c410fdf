// Follows whole notices from the mail to their row or their reason for review.
import ./phrases { Finder }
import ./notices/helpers {
  Count, both_dates, check, html_notice, outcome, outcome_of, partial, with_record,
}

test "a cash dividend has no ratio" {
  terms = each(
    "Cash dividend of USD 0.50 per ADS (five ordinary shares per ADS).",
    "Cash dividend of USD 0.50 per ADS. ADR ratio 1:2.",
    "Cash dividend of EUR 0.50, with a distribution ratio of 60 per cent of profit.",
  )
  expect outcome("Notice", "{terms} Record date: March 5, 2027.") == "dividend,,,,2027-03-05,,"
}

test "a dividend that's paid in shares keeps its ratio" {
  terms = each(
    "Dane declared a dividend of one share for every 20 shares held.",
    "Elm declared a cash dividend of $0.10 and a 5% stock dividend.",
  )
  expect outcome("Notice", "{terms} Record date: March 5, 2027.") == "dividend,1,20,,2027-03-05,,"
}

// Statements of what a depositary share stands for, which no dividend hands out.
fn depositary_ratios(first: Int, second: Int) -> List<Text> {
  [
    "ADR ratio {first}:{second}.",
    "The ADS ratio is {first}-for-{second}.",
    "It has a {first}:{second} GDR ratio.",
    "({first} ordinary shares per ADS)",
    "There are {first} shares per American Depositary Share.",
    "Ratio: {first} ADRs for every {second} shares",
    "Each ADS represents the right to receive {first} ordinary shares.",
    "For each ADS, holders will receive $1 ({first} ordinary shares per ADS).",
    "{first} ADSs can be exchanged for {second} shares.",
  ]
}

test "no other ratio in the notice changes a cash dividend's row" (first: u8, second: u8) {
  finder = Finder.new()
  others: List<Text> = [
    "Ratio: {first}-for-{second}\nDividend: as above",
    "Dividend: {first} ordinary shares per ADS",
    "The payout ratio is {first}:{second}.",
    "It has a distribution ratio of {first} per cent of profit.",
    "The notes have a conversion ratio of {first}.",
    "Each preferred share is convertible into {first} common shares.",
    "The conversion rate of {first} common shares for each preferred share is unchanged.",
    "Holders of {first} shares are entitled to $1 for each share.",
    "There's no scrip alternative. Ratio: {first} for {second}",
    "You may reinvest it in new shares. Ratio {first}:{second}. Ratio {second}:7.",
  ]
  for cash in [
    "Cash dividend",
    "Dividend of USD 0.50",
    "Final dividend of 12p",
    "Dividend of NOK 2.50 per share",
  ] {
    for ratio in depositary_ratios(first, second) + others {
      check(
        "Subject: {cash}\n\n{ratio}\n\n{both_dates}",
        "dividend,,,,2027-03-05,,2027-03-19",
        finder,
      )
    }
  }
}

test "a dividend in shares keeps its own ratio, beside cash or a depositary ratio" (held: Count) {
  finder = Finder.new()
  for shares in [
    "Acme declared a dividend of one share for every {held} shares held.",
    "It declared a dividend of one ADS for every {held} ordinary shares.",
    "Holders get $0.10 and one share for every {held} held.",
    "For every {held} shares, holders will receive one share.",
    "It's paid at the rate of one share for every {held} shares, par value $0.01.",
    "Holders receive one ADS for every {held} ordinary shares.",
    "It's a 1-for-{held} dividend.",
    "Cash: no\nStock dividend: yes\nRatio 1:{held}",
    "Bonus issue\nRatio 1:{held}",
    "The scrip dividend has a ratio of 1 for {held}.",
    "It's payable in common stock, at a ratio of 1:{held}.",
    "Old shares: {held}\nNew shares: 1",
  ] {
    for other in depositary_ratios(5, 2) + ["A cash dividend of $0.10 comes with it."] {
      check("Subject: Dividend\n\n{shares}\n\n{other}", "dividend,1,{held},,,,", finder)
    }
  }
}

test "a cash dividend keeps its ratio only if shares are really on offer" {
  (offer, expected) = each(
    ("Holders choose cash or shares.", "dividend,1,20,,,,"),
    ("It's an optional dividend.", "dividend,1,20,,,,"),
    ("Scrip: no", "dividend,,,,,,"),
  )
  expect outcome("Cash dividend", "Ratio: 1:20\n\n{offer}") == expected
}

test "a tax rate or a rise isn't a dividend's ratio" {
  body = each("Stock dividend: 15% withholding tax applies.", "A 10% share dividend increase.")
  expect outcome("Notice", body) == "dividend,,,,,,"
}

test "a fraction is never read as its lower number" {
  finder = Finder.new()
  check(html_notice("Merger", "1&frasl;2 share for each share"), "merger,1,2,,,,", finder)
  half = html_notice("Merger", "<sup>1</sup>&frasl;<sub>2</sub> share for each share")
  check(half, partial("2 share for each share"), finder)
}

test "a ratio is made from the whole of each number" {
  (body, terms) = each(
    ("Bonus issue of one new share for every hundred shares held.", "dividend,1,100"),
    ("Stock dividend of 50 shares per thousand shares held.", "dividend,1,20"),
    ("A one-for-two-hundred reverse split.", "reverse split,1,200"),
    ("Spin-off (.25 shares of Bolt for each share).", "spinoff,1,4"),
    ("Stock dividend of one share for every one-hundred shares.", "dividend,1,100"),
    ("A 1/2 of 1% stock dividend.", "dividend,1,200"),
    ("Merger. The exchange ratio of 1.25 may be adjusted.", "merger,5,4"),
  )
  expect with_record(body) == "{terms},,2027-03-05,,"
  expect with_record("A one-for-two-and-a-half reverse split.")
    == "the ratio 'one-for-two-and-a-half' can't be read as two positive numbers"
}

const below_twenty: [Str] = [
  "", "one", "two", "three", "four", "five", "six", "seven", "eight", "nine", "ten", "eleven",
  "twelve", "thirteen", "fourteen", "fifteen", "sixteen", "seventeen", "eighteen", "nineteen",
]

const tens: [Str] = [
  "", "", "twenty", "thirty", "forty", "fifty", "sixty", "seventy", "eighty", "ninety",
]

type Digit = Int where 0 <= it <= 9
type BelowHundred = Int where 0 <= it <= 99

fn words_below_hundred(number: Int) -> Text {
  if number < 20 { return below_twenty[number] }
  "{tens[number / 10]} {below_twenty[number % 10]}".trim()
}

// Ways to spell a number in words, such as "a hundred and five" and "one-hundred-five".
fn spellings(thousands: Int, hundreds: Int, rest: Int) -> List<Text> {
  var parts = List<Text>()
  if thousands > 0 { parts.push("{words_below_hundred(thousands)} thousand") }
  if hundreds > 0 { parts.push("{words_below_hundred(hundreds)} hundred") }
  var found = List<Text>()
  for link in ["", "and "] {
    last = if parts.is_empty() {
      words_below_hundred(rest)
    } else {
      link + words_below_hundred(rest)
    }

    words = if rest == 0 { parts.join(" ") } else { (parts + [last]).join(" ") }
    found.push(words)
    if words.strip_prefix("one ") is some(after) { found.append([after, "a {after}"]) }
  }

  found.flat_map(words => [words, words.replace(" ", "-"), words.replace(" ", "\n")])
}

// Wordings in which # is the shares that are held for one new share, or received for one old one.
const held_wordings: [Str] = [
  "A one-for-# spin-off.",
  "Spin-off. Ratio: 1 for #",
  "Spin-off of one share for every # shares.",
  "Spin-off of one share per # shares held.",
  "Spin-off. For every # shares, holders will receive one share.",
]

const received_wordings: [Str] = [
  "A #-for-one spin-off.",
  "Spin-off. Distribution ratio: #",
  "Spin-off of # shares for each share.",
  "Spin-off (# shares of Bolt per share).",
  "Spin-off. Each share will receive # shares.",
]

test "a number in words reaches the ratio whole, however it's spelled" (
  thousands: BelowHundred,
  hundreds: Digit,
  rest: BelowHundred,
) {
  finder = Finder.new()
  for (a, b, c) in [(thousands, hundreds, rest), (0, hundreds, rest), (1, 0, rest), (0, 1, rest)] {
    number = a * 1000 + b * 100 + c
    if number == 0 { continue }

    for words in spellings(a, b, c) {
      for wording in held_wordings {
        check("\n{wording.replace("#", words)}", "spinoff,1,{number},,,,", finder)
      }

      for wording in received_wordings {
        check("\n{wording.replace("#", words)}", "spinoff,{number},1,,,,", finder)
      }
    }
  }
}

test "no mark or month beside a decimal takes part of it" (hundredths: BelowHundred) {
  finder = Finder.new()
  decimals = "{hundredths + 1}".pad_start(3, '0')
  divisor = (hundredths + 1).gcd(1000)
  row = "merger,{(hundredths + 1) / divisor},{1000 / divisor},,,,"
  for mark in [" ", "(", "[", "\"", ":", "=", "*", "|", "\n"] {
    check("\nMerger terms {mark}.{decimals} shares for each share", row, finder)
  }

  tenths = hundredths % 9 + 1
  short_row = "merger,{(10 + tenths) / tenths.gcd(10)},{10 / tenths.gcd(10)},,,,"
  for body in [
    "The exchange ratio of 1.{tenths} may change.",
    "The exchange ratio of {10 + tenths}/10 may change.",
    "Holders get in March 1.{tenths} shares for each share.",
  ] {
    check("\nMerger. {body}", short_row, finder)
  }
}

test "a number in any other form gives its exact ratio, or goes to review" {
  finder = Finder.new()
  (number, above, below) = each(
    ("two-and-a-half", 5, 2),
    ("two and a half", 5, 2),
    ("2-and-a-half", 5, 2),
    ("two-and-one-half", 5, 2),
    ("2 and one half", 5, 2),
    ("2 and 1/2", 5, 2),
    ("two and 1/2", 5, 2),
    ("two 1/2", 5, 2),
    ("2 and ½", 5, 2),
    ("2 1 / 2", 5, 2),
    ("2⅜", 19, 8),
    ("2¹\u{2044}₂", 5, 2),
    ("two and three-quarters", 11, 4),
    ("two point five", 5, 2),
    ("2·5", 5, 2),
    ("½", 1, 2),
    ("1/2 of 1", 1, 2),
    ("one-half-of-one", 1, 2),
    ("one half of ten", 5, 1),
    ("0.5 of one hundred", 50, 1),
    ("half of one", 1, 2),
    ("0.25 of one (1)", 1, 4),
    ("2\n1/2", 5, 2),
    ("2\n000", 2000, 1),
    ("two hundred & fifty", 250, 1),
    ("two hundred 50", 250, 1),
    ("twenty-fifth", 1, 25),
    ("2-hundred", 200, 1),
    ("one thousand, five hundred", 1500, 1),
    ("two hundred thousand", 200_000, 1),
    ("dozen", 12, 1),
    ("two dozen", 24, 1),
    ("million", 1_000_000, 1),
    ("2 billion", 2_000_000_000, 1),
    ("5k", 5000, 1),
  )
  for wording in held_wordings + received_wordings {
    found = outcome_of("Subject: Notice\n\n{wording.replace("#", number)}", finder)
    (new, held) = if held_wordings.has(wording) { (below, above) } else { (above, below) }
    is_right = found == "spinoff,{new},{held},,,," or found.starts_with("the ratio '")
    expect "{wording} => {if is_right { "right" } else { found }}" == "{wording} => right"
  }
}

test "part of a share or of a percent is never taken for a whole one" {
  body = each(
    "Holders get half a share for each share.",
    "Holders get a third of one share for each share.",
    "Holders get 3 quarters of a share for each share.",
    "Holders get 50% of one share for each share.",
    "Holders get point five shares for each share.",
    "Holders get.25 shares for each share.",
    "Holders get ,25 shares for each share.",
    "Holders get one share and a half for each share.",
    "Holders get one share for each pair of shares.",
    "Holders get one share for each Thousand Oaks share.",
    "Holders get one share per Six Flags share.",
    "Holders get one share for each half share.",
    "Holders get one share for every tenth ordinary share.",
    "Holders get one share for every second share.",
    "Holders get several hundred shares for each share.",
    "A half of one percent stock dividend.",
    "A stock dividend of half a percent.",
    "A stock dividend of 50% of 1%.",
    "A stock dividend of 1-for-5m.",
    "A two-and-a-half percent stock dividend.",
  )
  expect outcome("Stock dividend", body).starts_with("the ratio '")
}

test "words that only look like part of a number leave the ratio alone" {
  body = each(
    "A dividend for the fourth quarter of one share for every 2 shares.",
    "In the first half of 2027, holders get one share for every 2 shares.",
    "Holders get $10 and 1/2 share for each share.",
    "Holders get $.25 and one share for every 2 shares.",
    "At that point one share for every 2 shares is issued.",
    "Ratio......1-for-2",
    "1-for-2 - thousands of holders agreed.",
  )
  expect outcome("Stock dividend", body) == "dividend,1,2,,,,"
}

test "a dividend has a ratio only if it pays shares" {
  (body, ratio) = each(
    ("Cash dividend on the Series 3 Preferred Shares of $0.31 for each share.", ","),
    ("Dividend No. 145 on common shares of $0.24 for each share.", ","),
    ("Acme raises its Class A stock dividend 5% to $0.21 per share, payable in cash.", ","),
    ("A cash dividend of $0.10 and a 1-for-20 share distribution.", "1,20"),
    ("A cash dividend of $0.10 and a 5% stock dividend.", "1,20"),
  )
  expect with_record(body) == "dividend,{ratio},,2027-03-05,,"
}

// Notices of a dividend that's paid only in cash, each with a number that counts no shares.
fn cash_dividends(number: Int) -> List<Text> {
  var found = List<Text>()
  for shares in [
    "on the Series # Preferred Shares",
    "on Class # shares",
    "on the Series\n# Preferred Shares",
    "for # Flags shares",
    "on the Series A-# Preferred Shares",
    "on the Series 2 and Series # Preferred Shares",
    "No. # on common shares",
    "No.# on the Series 3 shares",
    "number # on the units",
    "# on ordinary shares",
    "for # months on ordinary shares",
    "for Q# on common shares",
    "on Phillips # shares",
  ] {
    for wording in [
      "Cash dividend @ of $0.31 for each share.",
      "Dividend @: 31 cents for every share held.",
      "Cash dividend @ of thirty cents per share.",
    ] {
      found.push(wording.replace("@", shares))
    }
  }

  found.append([
    "Cash dividend of $0.31 on the Series # Preferred Shares for each share.",
    "Dividend. For each share, holders will receive $0.31 on the Series # Preferred Shares.",
    "Acme raises its Class A stock dividend #% to $0.21 per share.",
    "Acme cuts its Class B share dividend # percent, to 21 cents.",
    "Acme increased its Class A stock dividend #%. It's paid in cash.",
    "Class A stock dividend #% from $0.20 per share",
    "The Class A stock dividend will be #% higher, at $0.21 per share.",
    "A #% stock dividend hike, to $0.21 per share.",
    "A Class A stock dividend of #%, payable in cash.",
    "Acme raises its Class A stock dividend (#%) to $0.21.",
    "A Class A stock dividend of $0.21 per share. The payout ratio is 1:#.",
  ])
  found.map(text => text.replace("#", "{number}"))
}

test "no number in a cash dividend's notice becomes its ratio" (number: Count) {
  finder = Finder.new()
  for body in cash_dividends(number) { check("\n{body}", "dividend,,,,,,", finder) }
}

test "shares that come with cash keep their ratio" (held: Count) {
  finder = Finder.new()
  for shares in [
    "a 1-for-# share distribution",
    "a 1 for # stock distribution",
    "a 1:# common share distribution",
    "a 1-for-#\ndistribution of new shares",
    "a 1-for-# bonus",
    "a 1-for-# distribution of Acme shares",
    "a 1-for-# Class A share distribution",
    "a share distribution of 1 for #",
    "a share distribution at a ratio of 1:#",
    "a distribution of shares on a 1-for-# basis",
    "one share of 10p for every # shares",
    "a stock dividend of one share for every # shares, with fractions payable in cash",
  ] {
    for cash in [
      "A cash dividend of $0.10",
      "A cash dividend on the Series 3 Preferred Shares of $0.31 for each share,",
      "Acme raises its Class A stock dividend 5% to $0.21 per share,",
    ] {
      check("\n{cash} and {shares.replace("#", "{held}")}.", "dividend,1,{held},,,,", finder)
    }
  }
}

test "a percentage beside 'share distribution' isn't read, as README.md warns" {
  expect outcome("Notice", "A cash dividend of $0.10 and a 5% share distribution.")
    == "dividend,,,,,,"
}

test "a rise, a price or a label beside shares that are paid doesn't take their ratio" {
  (body, expected) = each(
    ("Acme raises its cash dividend and declares a 5% stock dividend.", "dividend,1,20,,,,"),
    ("Acme raises its stock dividend 5% to 6%.", partial("5%")),
    ("A 5% stock dividend, payable in cash or shares.", "dividend,1,20,,,,"),
    ("A stock dividend of 5% to holders of $1 shares.", "dividend,1,20,,,,"),
    ("Dividend. Holders get 2 shares of 10p for each share.", "dividend,2,1,,,,"),
    ("Dividend. Acme allots 2 shares and $1 for each share.", "dividend,2,1,,,,"),
    ("Dividend No. 145 of one share for every 20 shares.", "dividend,1,20,,,,"),
    ("Cash dividend and one Series 3 share for each share.", partial("3 share for each share")),
  )
  expect outcome("Notice", body) == expected
}
