fn dates_of(text: Str, order: dates.DateOrder? = none) -> Text {
  folded = tokens.fold(text)
  all = tokens.tokenize(folded)
  find_all(all, dates.find_all(all, order)).map(date => "{date}").join(" ")
}

test "a date after effective, with only a time or a lead-in between" {
  label = each("It is effective", "EFFECTIVE DATE", "Effective-Dt")
  lead = each(
    " ",
    ": ",
    ":\n\n",
    " | | ",
    " on ",
    "\n> as of ",
    ", as of ",
    " from Monday, ",
    " on or about ",
    " at 12:01 a.m. on ",
    " at 5:00 p.m., Eastern Time, on ",
    " at 4:30 pm (Toronto time) on ",
    " at 12 noon PT on ",
    " at 5 o'clock on ",
    " 1700 GMT ",
    " as of the close of business on ",
    " after the market closes on ",
    " before the open of trading on ",
  )
  expect dates_of("{label}{lead}{each("March 8, 2027", "8 Mar 2027", "2027-03-08")}.")
    == "2027-03-08"
}

test "the effective date may be the subject of its sentence" {
  expect dates_of("The effective date {each("is", "is expected to be")} March 8, 2027.")
    == "2027-03-08"
}

test "other words between them, or a sentence's end, mean that it's another date" {
  lead = each(
    "effective until",
    "effective after",
    "effective. On",
    "effective\n\nOn",
    "effective for holders of record on",
    "effective tax rate as of",
    "effective date of the plan dated",
    "effective 10 days from",
    "ineffective on",
    "effectively on",
  )
  expect dates_of("It is {lead} March 8, 2027") == ""
}

test "only a real, full date from 2000 to 2099 counts" {
  date = each("February 30, 2027", "March 8", "03/04/2027", "1999-12-31", "2100-01-01", "8 3 2027")
  expect dates_of("Effective date: {date}") == ""
  expect dates_of("effective 2000-01-01, effective 2099-12-31") == "2000-01-01 2099-12-31"
  expect dates_of("effective 03/04/2027", :day_first) == "2027-04-03"
}

test "only the first date after the word counts" {
  expect dates_of("March 1, 2027: effective March 8, 2027, March 2, 2027") == "2027-03-08"
}
