// A time of day is passed over, by each reader that knows its zone.
import ./helpers { dividend_row, outcome }

test "each zone is known in just the places that its scope gives" {
  (zone, before_a_role, after_a_pair) =
    each(("EST", true, true), ("Eastern", true, false), ("PST", false, false))
  expect outcome("Merger", "Effective at 5:30 {zone} on March 8, 2027.")
    == "merger,,,,,, effective 2027-03-08"

  doubt = "the record date 'march 5, 2027' may be for something else"
  expect outcome("Dividend", "Record date: 5:30 {zone} on March 5, 2027")
    == if before_a_role { dividend_row } else { doubt }
  expect outcome("Notice", "Reverse split: 5:30 {zone}")
    == if after_a_pair { "reverse split,,,,,," } else { "reverse split,1,6,,,," }
}
