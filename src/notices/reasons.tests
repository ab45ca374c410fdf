// The review list gives the first reason that's found.
import ./helpers { called_off, outcome }

test "each kind of doubt reaches the review list in its own words" {
  (body, reason) = each(
    ("Lunch", "no event phrase was found"),
    ("A merger and a spinoff", "it mentions both a merger and a spinoff"),
    ("Split postponed", called_off),
    ("Split (reverse)", "it mentions a split that may be a reverse split"),
    ("Merger. Ex-date 2027-03-05, ex-date 2027-03-08", "two ex dates: 2027-03-05 and 2027-03-08"),
    ("Merger. Ex-date: 5/8 March 2027", "the ex date '8 march 2027' may be for something else"),
    ("Merger. Ex-date: March 5", "the ex date 'march 5' has no year"),
    ("Merger. Ex-date: 03/04/2027", "the ex date '03/04/2027' can be read in more than one order"),
    ("Merger. Ex-date: 3/4", "the ex date '3/4' can't be read"),
    ("Merger. Ex-date: 2100-02-29", "the ex date '2100-02-29' isn't a real date"),
    (
      "Merger. Record date: 2027-03-05. Pay date: 2027-03-04",
      "the payment date 2027-03-04 is before the record date 2027-03-05",
    ),
    ("A 2-for-1 split, or a 3-for-1 split", "two ratios: 2-for-1 and 3-for-1"),
    ("A 0-for-1 split", "the ratio '0-for-1' can't be read as two positive numbers"),
    ("A 1:10 split", "the ratio '1:10' doesn't say which shares are new"),
    ("A 1-for-10 split", "a split can't be 1-for-10"),
  )
  expect outcome("Notice", body) == reason
}

test "a doubt about the event comes before one about a date, and that before one about a ratio" {
  expect outcome("A 0-for-1 split (reverse)", "Ex-date: March 5")
    == "it mentions a split that may be a reverse split"
  expect outcome("A 0-for-1 split", "Ex-date: March 5") == "the ex date 'march 5' has no year"
}
