import ./dates
import ./numbers
import ./phrases
import ./tokens

// Lists each ratio, with + before one that's additional, ~ before a bare one and ? for none.
fn ratios_in(text: Str) -> Text {
  folded = tokens.fold(text)
  all = tokens.tokenize(folded)
  found = numbers.find_all(all, dates.find_all(all, none))
  mentions(all, phrases.Finder.new().find_all(all), found)
    .map(mention => {
      sign = match mention.form {
        :new_for_old => ""
        :additional => "+"
        :bare => "~"
      }

      :exact(ratio) = mention.ratio else return "?"
      "{sign}{ratio.new_shares}:{ratio.old_shares}"
    })
    .join(" ")
}

test "a pair of numbers is a ratio, in lowest terms" {
  text = each(
    "3-for-2",
    "Three-for-Two",
    "1.5-for-1",
    "a 6 for 4 stock split",
    "Ratio: 3 for 2",
    "3 new for 2 old",
    "3 for 2 fully underwritten rights issue",
    "three (3)-for-two (2)",
  )
  expect ratios_in(text) == "3:2"
  expect ratios_in(each("1:10 reverse split", "Split (1:10)", "at a ratio of 1-to-10")) == "~1:10"
}

test "times, ranges and serial numbers aren't ratios" {
  text = each(
    "at 10:30 on Monday",
    "Stock split at 10:30 a.m.",
    "Merger: 10:30 ET",
    "Merger 2027: 2 steps",
    "10:30:15 Merger",
    "Dividend 4 for 2027",
    "Merger: 2 to 3 weeks",
    "a 3-to-1 vote",
    "$2 for 1 split",
  )
  expect ratios_in(text) == ""
}

test "a ratio with a zero or a part that can't be read is reported" {
  text = each("0-for-5", "5-for-0", "1/0-for-2", "1 1/2-for-1", "0.1-for-9223372036854775807")
  expect ratios_in(text) == "?"
}

test "a percentage counts only for a share dividend" {
  expect ratios_in(each("a 5% stock dividend", "a stock dividend of five percent")) == "+1:20"
  expect ratios_in("a 5% cash dividend") == ""
}

test "an exchange ratio can be one number" {
  expect ratios_in("The exchange ratio is 0.6250.") == "5:8"
  expect ratios_in("a distribution ratio of one share for every four shares") == "1:4"
}

test "a ratio can be spelled out in a sentence" {
  text = each(
    "one share of Newco common stock, par value $0.01 per share, for every four shares held",
    "1 new ordinary share of 10p each at 200 pence per share for every 4 existing shares",
    "0.25 of a share and $10.00 in cash for each Acme share",
    "one-quarter of one fully paid share for each share",
    "1 rights share for every 4 held",
    "Every four (4) issued and outstanding shares will be combined into one.",
    "Each share will be converted into the right to receive $3 and 0.25 shares of Globex.",
    "For every four shares that you hold, you will receive one share.",
  )
  expect ratios_in(text) == "1:4"
  expect ratios_in("Each holder will receive three additional shares for every share.") == "+3:1"
}

test "cash and rights aren't shares" {
  text = each(
    "Holders of 100 shares will receive $10 for each share.",
    "25 cents per share for each share",
    "one right for each share, and one share for every four rights",
    "For each share you will receive one right, and four rights buy one share.",
    "We have 100 shares. For each share, one vote.",
  )
  expect ratios_in(text) == ""
}

test "the shares that are called new are the new ones, on whichever side" {
  text = each(
    "3 old for 1 new",
    "Ratio: 3 for 1 new",
    "1 new share for 3 existing shares",
    "3 old shares for 1 new ordinary share",
    "3 existing shares for every 1 new share",
    "1 share of Acme for every 3 New Gold shares",
    "Every 3 shares will be exchanged for 1 new share.",
  )
  expect Set.of(ratios_in(text).words().list()) == Set.of(["1:3"])
  expect ratios_in("Exchange 3 shares of Acme for 2 shares of Globex.") == ""
}

test "shares per share are a ratio, and a price per share isn't" {
  expect ratios_in("Holders receive 1.25 shares of Globex per Acme share.") == "5:4"
  expect ratios_in(each("9 shares at ten per share", "9 shares worth $2 per share")) == ""
  expect ratios_in("9 shares having one vote per share") == ""
}
