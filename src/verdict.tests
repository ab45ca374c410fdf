import ./notices/helpers { dividend_row, outcome, plain_dividend, with_about }

test "a second date for a role stops the row, wherever the two are" {
  (second, reason) = each(
    ("March 8, 2027", "two record dates: 2027-03-05 and 2027-03-08"),
    ("March 8", "two record dates: 2027-03-05 and march 8"),
    ("03/08/2027", "the record date '03/08/2027' can be read in more than one order"),
  )
  expect with_about(plain_dividend, "Record date: {second}") == reason
  expect outcome("Notice", "About Acme\nRecord date: {second}\n\n{plain_dividend}") == reason
  expect with_about("A dividend.", "{plain_dividend}\nRecord date: {second}") == reason
}

test "two dates in boilerplate can differ though neither can be read" {
  expect with_about("A dividend.", "Ex-date: 03/04/2027\nEx-date: 05/06/2027")
    == "the ex date '03/04/2027' can be read in more than one order"
}

test "boilerplate may repeat a date, but can't complete one" {
  expect with_about(plain_dividend, "Record date: {each("5 Mar 2027", "March 5")}") == dividend_row
  expect with_about("A dividend. Record date: March 5", "Record date: March 5, 2027")
    == "the record date 'march 5' has no year"
}
