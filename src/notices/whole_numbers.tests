// No ratio is made from part of a number.
import ../phrases { Finder }
import ./helpers { check, html_notice, outcome, outcome_of, partial, with_record }

const below_twenty: [Str] = [
  "", "one", "two", "three", "four", "five", "six", "seven", "eight", "nine", "ten", "eleven",
  "twelve", "thirteen", "fourteen", "fifteen", "sixteen", "seventeen", "eighteen", "nineteen",
]

const tens: [Str] = [
  "", "", "twenty", "thirty", "forty", "fifty", "sixty", "seventy", "eighty", "ninety",
]

type Digit = Int where 0 <= it <= 9
type BelowHundred = Int where 0 <= it <= 99

fn words_below_hundred(number: Int) -> Text {
  if number < 20 { return below_twenty[number] }
  "{tens[number / 10]} {below_twenty[number % 10]}".trim()
}

// Ways to spell a number in words, such as "a hundred and five" and "one-hundred-five".
fn spellings(thousands: Int, hundreds: Int, rest: Int) -> List<Text> {
  var parts = List<Text>()
  if thousands > 0 { parts.push("{words_below_hundred(thousands)} thousand") }
  if hundreds > 0 { parts.push("{words_below_hundred(hundreds)} hundred") }
  var found = List<Text>()
  for link in ["", "and "] {
    last = if parts.is_empty() {
      words_below_hundred(rest)
    } else {
      link + words_below_hundred(rest)
    }

    words = if rest == 0 { parts.join(" ") } else { (parts + [last]).join(" ") }
    found.push(words)
    if words.strip_prefix("one ") is some(after) { found.append([after, "a {after}"]) }
  }

  found.flat_map(words => [words, words.replace(" ", "-"), words.replace(" ", "\n")])
}

// Wordings in which # is the shares that are held for one new share, or received for one old one.
const held_wordings: [Str] = [
  "A one-for-# spin-off.",
  "Spin-off. Ratio: 1 for #",
  "Spin-off of one share for every # shares.",
  "Spin-off of one share per # shares held.",
  "Spin-off. For every # shares, holders will receive one share.",
]

const received_wordings: [Str] = [
  "A #-for-one spin-off.",
  "Spin-off. Distribution ratio: #",
  "Spin-off of # shares for each share.",
  "Spin-off (# shares of Bolt per share).",
  "Spin-off. Each share will receive # shares.",
]

test "a ratio is made from the whole of each number" {
  (body, terms) = each(
    ("Bonus issue of one new share for every hundred shares held.", "dividend,1,100"),
    ("Stock dividend of 50 shares per thousand shares held.", "dividend,1,20"),
    ("A one-for-two-hundred reverse split.", "reverse split,1,200"),
    ("Spin-off (.25 shares of Bolt for each share).", "spinoff,1,4"),
    ("Stock dividend of one share for every one-hundred shares.", "dividend,1,100"),
    ("A 1/2 of 1% stock dividend.", "dividend,1,200"),
    ("Merger. The exchange ratio of 1.25 may be adjusted.", "merger,5,4"),
  )
  expect with_record(body) == "{terms},,2027-03-05,,"
  expect with_record("A one-for-two-and-a-half reverse split.")
    == "the ratio 'one-for-two-and-a-half' can't be read as two positive numbers"
}

test "a number in words reaches the ratio whole, however it's spelled" (
  thousands: BelowHundred,
  hundreds: Digit,
  rest: BelowHundred,
) {
  finder = Finder.new()
  for (a, b, c) in [(thousands, hundreds, rest), (0, hundreds, rest), (1, 0, rest), (0, 1, rest)] {
    number = a * 1000 + b * 100 + c
    if number == 0 { continue }

    for words in spellings(a, b, c) {
      for wording in held_wordings {
        check("\n{wording.replace("#", words)}", "spinoff,1,{number},,,,", finder)
      }

      for wording in received_wordings {
        check("\n{wording.replace("#", words)}", "spinoff,{number},1,,,,", finder)
      }
    }
  }
}

test "no mark or month beside a decimal takes part of it" (hundredths: BelowHundred) {
  finder = Finder.new()
  decimals = "{hundredths + 1}".pad_start(3, '0')
  divisor = (hundredths + 1).gcd(1000)
  row = "merger,{(hundredths + 1) / divisor},{1000 / divisor},,,,"
  for mark in [" ", "(", "[", "\"", ":", "=", "*", "|", "\n"] {
    check("\nMerger terms {mark}.{decimals} shares for each share", row, finder)
  }

  tenths = hundredths % 9 + 1
  short_row = "merger,{(10 + tenths) / tenths.gcd(10)},{10 / tenths.gcd(10)},,,,"
  for body in [
    "The exchange ratio of 1.{tenths} may change.",
    "The exchange ratio of {10 + tenths}/10 may change.",
    "Holders get in March 1.{tenths} shares for each share.",
  ] {
    check("\nMerger. {body}", short_row, finder)
  }
}

test "a fraction is never read as its lower number" {
  finder = Finder.new()
  check(html_notice("Merger", "1&frasl;2 share for each share"), "merger,1,2,,,,", finder)
  half = html_notice("Merger", "<sup>1</sup>&frasl;<sub>2</sub> share for each share")
  check(half, partial("2 share for each share"), finder)
}

test "a number in any other form gives its exact ratio, or goes to review" {
  finder = Finder.new()
  (number, above, below) = each(
    ("two-and-a-half", 5, 2),
    ("two and a half", 5, 2),
    ("2-and-a-half", 5, 2),
    ("two-and-one-half", 5, 2),
    ("2 and one half", 5, 2),
    ("2 and 1/2", 5, 2),
    ("two and 1/2", 5, 2),
    ("two 1/2", 5, 2),
    ("2 and ½", 5, 2),
    ("2 1 / 2", 5, 2),
    ("2⅜", 19, 8),
    ("2¹\u{2044}₂", 5, 2),
    ("two and three-quarters", 11, 4),
    ("two point five", 5, 2),
    ("2·5", 5, 2),
    ("½", 1, 2),
    ("1/2 of 1", 1, 2),
    ("one-half-of-one", 1, 2),
    ("one half of ten", 5, 1),
    ("0.5 of one hundred", 50, 1),
    ("half of one", 1, 2),
    ("0.25 of one (1)", 1, 4),
    ("2\n1/2", 5, 2),
    ("2\n000", 2000, 1),
    ("two hundred & fifty", 250, 1),
    ("two hundred 50", 250, 1),
    ("twenty-fifth", 1, 25),
    ("2-hundred", 200, 1),
    ("one thousand, five hundred", 1500, 1),
    ("two hundred thousand", 200_000, 1),
    ("dozen", 12, 1),
    ("two dozen", 24, 1),
    ("million", 1_000_000, 1),
    ("2 billion", 2_000_000_000, 1),
    ("5k", 5000, 1),
  )
  for wording in held_wordings + received_wordings {
    found = outcome_of("Subject: Notice\n\n{wording.replace("#", number)}", finder)
    (new, held) = if held_wordings.has(wording) { (below, above) } else { (above, below) }
    is_right = found == "spinoff,{new},{held},,,," or found.starts_with("the ratio '")
    expect "{wording} => {if is_right { "right" } else { found }}" == "{wording} => right"
  }
}

test "part of a share or of a percent is never taken for a whole one" {
  body = each(
    "Holders get half a share for each share.",
    "Holders get a third of one share for each share.",
    "Holders get 3 quarters of a share for each share.",
    "Holders get 50% of one share for each share.",
    "Holders get point five shares for each share.",
    "Holders get.25 shares for each share.",
    "Holders get ,25 shares for each share.",
    "Holders get one share and a half for each share.",
    "Holders get one share for each pair of shares.",
    "Holders get one share for each Thousand Oaks share.",
    "Holders get one share per Six Flags share.",
    "Holders get one share for each half share.",
    "Holders get one share for every tenth ordinary share.",
    "Holders get one share for every second share.",
    "Holders get several hundred shares for each share.",
    "A half of one percent stock dividend.",
    "A stock dividend of half a percent.",
    "A stock dividend of 50% of 1%.",
    "A stock dividend of 1-for-5m.",
    "A two-and-a-half percent stock dividend.",
  )
  expect outcome("Stock dividend", body).starts_with("the ratio '")
}

test "words that only look like part of a number leave the ratio alone" {
  body = each(
    "A dividend for the fourth quarter of one share for every 2 shares.",
    "In the first half of 2027, holders get one share for every 2 shares.",
    "Holders get $10 and 1/2 share for each share.",
    "Holders get $.25 and one share for every 2 shares.",
    "At that point one share for every 2 shares is issued.",
    "Ratio......1-for-2",
    "1-for-2 - thousands of holders agreed.",
  )
  expect outcome("Stock dividend", body) == "dividend,1,2,,,,"
}
