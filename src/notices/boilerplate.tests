// Boilerplate adds nothing to a row. The ways in which it can stop one are tested with their own
// rules, in cancellations.tests, corrections.tests, dates.tests and reverse_splits.tests.
import ./helpers { dividend_row, plain_dividend, with_about }

test "boilerplate gives no event, ratio or date, and raises no doubt of its own" {
  about = each(
    "Acme was formed by a 3-for-1 merger, effective January 4, 2021.",
    "Acme pays a quarterly dividend of $1, and had a 5% stock dividend and a 2-for-1 split.",
    "Its plan was announced on May 3, 1996.",
    "Ex-date: March 4, 2027. The ex-date is 4 March 2027. Pay date: February 30, 2027",
    "Acme moved to Ohio on May 3, 2026.",
    "Each Class B share can be converted into one Class A share.",
  )
  expect with_about(plain_dividend, about) == dividend_row
  expect with_about("A stock split.", about) == "split,,,,,,"
  expect with_about("Revenue rose.", about) == "no event phrase was found"
}

test "a notice whose only event phrase is in boilerplate is unclassified, whatever that says" {
  about =
    each("The dividend has been cancelled.", "A reverse split.", "{plain_dividend}, or 8 Mar 2027")
  expect with_about("Revenue rose.", about) == "no event phrase was found"
}

test "the text on both sides of boilerplate is one text, but isn't joined" {
  expect with_about(plain_dividend, "Dividends are to be paid.\n\nIt should be March 8, 2027.")
    == "two record dates: 2027-03-05 and 2027-03-08"
  expect with_about("A dividend. Record date:", "Valves.\n\nMarch 8, 2027") == "dividend,,,,,,"
}
