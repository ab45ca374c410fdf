// A row's ratio is the one that its notice states, the right way round.
import time
import ../phrases { Finder }
import ./helpers {
  Count, both_dates, check, is_partial, live_dividend, outcome, outcome_of, partial,
}

// Ways to say that `before` shares turn into `after` shares.
fn exchanges(before: Int, after: Int) -> List<Text> {
  [
    "{before} old shares will become {after} new shares.",
    "{before} existing ordinary shares of Acme will be exchanged for {after} ordinary shares.",
    "{before} shares are converted into {after}.",
    "{after} new shares will replace {before} old shares.",
    "Holders of {before} old shares will receive {after} new shares.",
    "{before} old shares = {after} new shares",
    "Terms: {before} old : {after} new",
    "Old shares: {before}\nNew shares: {after}",
    "New share(s): {after}, old share(s): {before}",
    "Old shares: {before}\nNew shares: {after}\n".repeat(2),
    "Old: {before} New: {after}",
    "{before} old become {after} new.",
    "Ratio {before} (old) : {after} (new)",
    "Ratio {before}:{after} old:new",
    "| Old shares | | {before} |\n| New shares | | {after} |",
    "| Old shares | | New shares |\n| {before} | | {after} |",
    "Ratio (old:new) {before}:{after}",
    "Ratio (new:old): {after} : {before}",
    "Split ratio (old shares to new shares): {before} to {after}",
    "Ratio: {before}:{after} (old:new)",
    "Ratio old/new {before}/{after}",
  ]
}

type Hour = Int where 2 <= it <= 23
type Minute = Int where 0 <= it <= 59

fn may_be_year(ratio: Str) -> Text { "the ratio '{ratio}' may be a number and a year" }

// Which shares are new

test "a row's ratio is the shares after to the shares before, however it's worded" (
  before: Count,
  after: Count,
) {
  finder = Finder.new()
  new = after / after.gcd(before)
  held = before / after.gcd(before)
  for body in exchanges(before, after) {
    split = if after > before {
      "split,{new},{held},,,,"
    } else {
      "a split can't be {new}-for-{held}"
    }

    check("Subject: Stock split\n\n{body}", split, finder)
    if after < before {
      check("Subject: Stock split (R/S)\n\n{body}", "reverse split,{new},{held},,,,", finder)
      check(
        "Subject: {before}:{after} stock split\n\n{body}",
        "two ratios: {held}-for-{new} and {new}-for-{held}",
        finder,
      )
    }
  }
}

test "a caption below a ratio doesn't turn it around" {
  expect outcome("Rights issue", "Ratio: 1-for-4\nNew shares: 5,000") == "rights issue,1,4,,,,"
  expect outcome("Stock split", "Ratio: 3 : 2\n\nOld shares: 2\nNew shares: 3") == "split,3,2,,,,"
}

test "captions that agree with a ratio never change its row" (new: Count, held: Count) {
  finder = Finder.new()
  for ratio in ["{new}-for-{held}", "Ratio: {new} for {held}", "Exchange ratio: {new}/{held}"] {
    expected = outcome_of("Subject: Merger\n\n{ratio}", finder)
    for captions in [
      "New shares: 5,000",
      "New ordinary shares: {new}\nOld shares: {held}",
      "Old shares: {held}\nNew shares: {new}",
      "New: {new}\nOld: {held}",
    ] {
      for gap in ["\n", "\n\n"] {
        check("Subject: Merger\n\n{ratio}{gap}{captions}", expected, finder)
      }
    }
  }
}

test "a split that's paid as a dividend of three shares for each is 4-for-1" {
  expect outcome(
    "Stock split",
    "It takes the form of a stock dividend of three shares for each share.",
  ) == "split,4,1,,,,"
}

test "shares that come on top of a holding add to it in a split, and only there" (
  added: Count,
  held: Count,
) {
  finder = Finder.new()
  divisor = added.gcd(held)
  for body in [
    "Holders get {added} additional shares for every {held} shares.",
    "Holders get an additional {added} shares for every {held} shares.",
    "Holders get {added} further shares for every {held} shares.",
    "Holders get a further {added} shares for every {held} held.",
    "For every {held} shares, holders will receive an extra {added} shares.",
    "Holders get {added} shares for every {held} shares, in addition to those held.",
    "It's a stock dividend of {added} shares for every {held} shares.",
    "It takes the form of a dividend of {added} shares for every {held} shares.",
  ] {
    split = "split,{(added + held) / divisor},{held / divisor},,,,"
    check("Subject: Stock split\n\n{body}", split, finder)
    check("Subject: Spin-off\n\n{body}", "spinoff,{added / divisor},{held / divisor},,,,", finder)
  }
}

// Numbers that aren't a ratio

test "totals, codes and look-alikes don't change a split's row" {
  text = each(
    "The 150,000,007 existing shares will become 225,000,010 new shares.",
    "Old shares: 037833100\nNew shares: 037833209",
    "Old shares: 12345A101\nNew shares: 12345A200",
    "New shares: 5,000",
    "Holders of 100 old shares will receive 3 new shares for every 2.",
    "One preferred share is convertible into 4 shares.",
    "Holder/s should ask R. S. Smith, or the R & S desk, or see example.com/r/s/1.",
  )
  expect outcome("3-for-2 stock split", text) == "split,3,2,,,,"
}

test "a company's total of shares isn't a ratio" {
  expect outcome("Merger", "Acme will buy 5,000,000 shares at $10 for each share.")
    == "merger,,,,,,"
}

test "no price changes a ratio, or makes one" (amount: Count) {
  finder = Finder.new()
  for form in ["$#", "#p", "# pence", "NOK #", "# USD", "Rs. #", "HKD #", "# kronor"] {
    price = form.replace("#", "{amount}")
    check(
      "Subject: Rights issue\n\n1 new share at {price} a share for every 4 shares",
      "rights issue,1,4,,,,",
      finder,
    )
    check("Subject: Merger\n\n0.5 shares and {price} for each share", "merger,1,2,,,,", finder)
    for body in [
      "Each share will receive {price} in shares.",
      "Acme will buy 5,000,000 shares at {price} for each share.",
      "With 900 shares outstanding, it comes to {price} for each share.",
      "Holders of 100 shares are entitled to {price} for each share.",
    ] {
      check("Subject: Merger\n\n{body}", "merger,,,,,,", finder)
      check("Subject: Cash dividend\n\n{body}", "dividend,,,,,,", finder)
    }
  }
}

test "a percentage is never a count of shares" {
  percent = each("5%", "5 percent", "5 per cent", "5 per-cent", "5 pct")
  expect outcome("Spin-off", "A distribution ratio of {percent} of profit.") == "spinoff,,,,,,"
  expect outcome("Notice", "A {percent} stock dividend.") == "dividend,1,20,,,,"
}

test "no time of day is a ratio" (hour: Hour, minute: Minute) {
  clock = "{hour}:{minute.zero_pad(2)}"
  for body in ["The reverse split is at {clock}.", "Reverse split: {clock} New York time"] {
    expect outcome("Notice", body) == "reverse split,,,,,,"
  }

  expect outcome("Notice", "The reverse split is at 1:{minute + 10}.")
    == "reverse split,1,{minute + 10},,,,"
}

test "a month beside a ratio doesn't hide it" {
  expect outcome("Notice", "The May 1-for-10 split") == "a split can't be 1-for-10"
}

test "no month on either side changes a ratio" {
  finder = Finder.new()
  held = each(2..=32)
  for month in time.month_names {
    for body in [
      "The {month} 1-for-{held} reverse split",
      "Reverse split 1-for-{held} {month} 2027",
    ] {
      check("Subject: Notice\n\n{body}", "reverse split,1,{held},,,,", finder)
    }
  }
}

test "a number that counts something else leaves the ratio alone" {
  lead = each(
    "Within 10 days Acme issues",
    "In step 2 Acme distributes",
    "Holders of 100 shares get",
    "Class 1 holders obtain",
    "Ref: 7 Acme\n",
    "Holding: 100 shares\n",
    "Option 1 will be",
    "Acme issues 500 new shares, being",
    "On day 3, Acme allots",
  )
  expect outcome("Merger", "{lead} 2 shares for each share.") == "merger,2,1,,,,"
}

// Numbers that may be only part of the terms

test "one end of a range isn't the ratio" {
  expect outcome("Merger", "Holders get between 0.5 and 0.6 shares for each share.")
    == partial("0.6 shares for each share")
}

test "a number is a ratio's count only if no other number or limit goes with it" (
  first: Count,
  second: Count,
) {
  finder = Finder.new()
  counts: List<Text> = [
    "between {first} and {second}",
    "{first} to {second}",
    "{first}-{second}",
    "{first} or {second}",
    "up to {second}",
    "not more than {second}",
    "at least {second}",
    "{first} / {second}",
  ]
  for count in counts {
    for body in [
      "Holders get {count} shares for each share.",
      "It's done at a ratio of {count}-for-7.",
      "It pays a {count}% stock dividend.",
    ] {
      expect outcome_of("Subject: Spin-off\n\n{body}", finder).ends_with(is_partial)
    }
  }

  for body in [
    "It's done at a ratio of between 1-for-{first} and {second}.",
    "It's done at a ratio of 1-for-{first} to {second}.",
    "The exchange ratio is {first} or {second}.",
    "Exchange ratio: {first} Bolt : {second} Acme",
    "Exchange ratio: {first} new shares per {second} old shares",
    "Holders get {first} shares of Bolt and {second} shares of Cole for each share.",
    "Each share will be converted into {first} shares of Bolt and {second} shares of Cole.",
    "Holders get {first} Century {second} shares for each share.",
  ] {
    expect outcome_of("Subject: Merger\n\n{body}", finder).ends_with(is_partial)
  }

  for body in [
    "Holders get ${first} and 0.5 shares for each share.",
    "Holders get ${first} or 0.5 shares for each share.",
    "Holders get 0.5 shares for each share or ${first}.",
    "Notice {first} - 1-for-2",
    "It's 1-for-2 meaning 1 share for every 2 shares.",
    "The ratio is 1-for-2 and {first} holders agreed.",
    "Exchange ratio: 0.5\nVotes: {first} to {second}",
    "Exchange ratio: 2 old shares = 1 new share",
    "Each share will be converted into 0.5 shares and ${first} in cash.",
    "In {first + 2000} Acme offered 0.5 shares for each share.",
  ] {
    check("Subject: Merger\n\n{body}", "merger,1,2,,,,", finder)
  }
}

test "a number in a name, or a year, isn't part of a ratio" {
  expect outcome("Merger", "Holders receive 2 shares of 3M common shares for each share held.")
    == partial("3m common shares for each share")
  expect outcome("Merger", "Holders receive 2 new Phillips 66 shares for each share held.")
    == partial("66 shares for each share")
  expect outcome("Cole stock dividend 2 for 2027", both_dates) == may_be_year("2 for 2027")
  expect outcome("Dane cash dividend 2 for 2027", both_dates) == live_dividend
}

test "a number in a company's name never reaches a row's ratio" (count: Count) {
  finder = Finder.new()
  right = "merger,{count},1,,,,"
  for name in ["3M", "Phillips 66", "Alpha Century 21", "Capital One", "7-Eleven", "Phillips\n66"] {
    for wording in [
      "Holders receive {count} shares of # common shares for each share.",
      "Holders receive {count} new # shares for each share.",
      "Holders receive {count} newly issued, fully paid # shares per share.",
      "Holders receive {count} new ordinary shares in # Inc. shares for every 1 held.",
      "The terms are set ({count} new # shares for each share).",
      "Holders receive {count} shares for each # share.",
      "Each # share will be converted into {count} shares.",
      "Each share will be converted into {count} new # shares.",
    ] {
      body = wording.replace("#", name)
      found = outcome_of("Subject: Merger\n\n{body}", finder)
      is_right = found == right or found == "merger,,,,,," or found.ends_with(is_partial)
      expect "{body} => {if is_right { right } else { found }}" == "{body} => {right}"
    }

    plain = "Holders receive {count} shares of {name} common stock for each share."
    check("Subject: Merger\n\n{plain}", right, finder)
  }

  for body in ["Holders get 3M shares for each share.", "3M shares will become {count} shares."] {
    expect outcome_of("Subject: Merger\n\n{body}", finder).ends_with(is_partial)
  }
}

test "a bare N for Y goes to review exactly when Y may be a year" {
  finder = Finder.new()
  for held in 1999..=2101 {
    row = "reverse split,1,{held},,,,"
    bare = if 2001 <= held <= 2099 { may_be_year("1 for {held}") } else { row }
    check("Subject: Reverse split 1 for {held}\n\n", bare, finder)
    check("Subject: Reverse split\n\nRatio: 1 for {held}", bare, finder)
    check("Subject: Reverse split 1-for-{held}\n\n", row, finder)
    check("Subject: Reverse split\n\n1 new for {held} old", row, finder)
    check("Subject: Reverse split\n\n1 share for every {held} shares", row, finder)
    check("Subject: Cash dividend\n\nRatio: 1 for {held}", "dividend,,,,,,", finder)
  }

  expect outcome("Cash dividend 2 for 2027 basis", "") == "dividend,,,,,,"
}
