import ./tokens

fn dates_in(text: Str, order: DateOrder? = none) -> Text {
  folded = tokens.fold(text)
  find_all(tokens.tokenize(folded), order)
    .map(found => match found.date {
      :exact(date) => "{date}"
      :no_year(month, day) => "{month}/{day}"
      :ambiguous => "ambiguous"
      :runs_on => "runs on"
      :unreadable => "unreadable"
      :impossible => "impossible"
    })
    .join(" ")
}

test "the usual ways to write a date" {
  written = each(
    "March 25, 2027",
    "Mar. 25th 2027",
    "MARCH 25,2027",
    "March\n25, 2027",
    "Mar-25-2027",
    "25 March 2027",
    "25th day of March, 2027",
    "25-MAR-2027",
    "25-Mar-27",
    "25MAR27",
    "2027-03-25",
    "2027/3/25",
    "2027-Mar-25",
    "20270325",
    "03/25/2027",
    "25.03.2027",
  )
  expect dates_in("on {written}.") == "2027-03-25"
}

test "a day that doesn't exist is impossible" {
  expect dates_in(each("Feb 29, 2027", "29 Feb 2100", "2027-04-31", "13/13/2027", "May 0, 2027"))
    == "impossible"
  expect dates_in("Feb 29, 2028 and Feb 29, 2000") == "2028-02-29 2000-02-29"
}

test "the order of day and month is never guessed" {
  expect dates_in("03/04/2027 04/04/2027 3/25/27") == "ambiguous 2027-04-04 ambiguous"
  expect dates_in("03/04/2027 3/25/27", :month_first) == "2027-03-04 2027-03-25"
  expect dates_in("03/04/2027 3/25/27", :day_first) == "2027-04-03 impossible"
}

test "a year is never guessed" {
  expect dates_in("March 5 and 6 April. 2027 was good") == "3/5 4/6"
  expect dates_in(each("March 5-26, 2027", "March 5th,26 holders")) == "runs on"
}

test "other numbers aren't dates" {
  expect dates_in("March 2027, 1-800-555-1234, 5:00, 1-for-10, 12345678, 1.5") == ""
  expect dates_in("0.25 March 5, 2027") == "2027-03-05"
  expect dates_in("05-Mar-27 1000 shares") == "2027-03-05"
}

test "any date reads back as it was written" (date: Date) {
  year = date.year.zero_pad(4)
  month = time.month_names[date.month - 1]
  for written in ["{date}", "{month} {date.day}, {year}", "{date.day} {month} {year}"] {
    expect dates_in(written) == "{date}"
  }

  expect dates_in("{date.month}/{date.day}/{year}", :month_first) == "{date}"
  expect dates_in("{date.day}.{date.month}.{year}", :day_first) == "{date}"
}
