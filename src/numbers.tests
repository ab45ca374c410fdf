import ./dates
import ./tokens

// Lists each number's value, or a ? if it has none.
fn numbers_in(text: Str) -> Text {
  all = tokens.tokenize(text)
  find_all(all, dates.find_all(all, none))
    .map(number => {
      number.value.map(value => "{value.numerator}/{value.denominator}") else "?"
    })
    .join(" ")
}

test "digits are read exactly" {
  expect numbers_in("7, 1,000; 0.7500 or .5 or 2/3.") == "7/1 1000/1 75/100 5/10 2/3"
  expect numbers_in("1-for-10, 3:2") == "1/1 10/1 3/1 2/1"
}

test "words are read" {
  expect numbers_in("one-for-twenty-five") == "1/1 25/1"
  expect numbers_in("two thousand; one hundred and fifty, two-thirds") == "2000/1 150/1 2/3"
  expect numbers_in("one-half of one share") == "1/2"
}

test "a number that's repeated in brackets has to agree" {
  expect numbers_in("ten (10), ten (100)") == "10/1 ?"
}

test "a number that isn't understood isn't read in part" {
  text = each(
    "1 1/2",
    "1-1/2",
    "1½",
    "0,75",
    "0,750",
    "1 000",
    "1'000",
    "1.000.000",
    "2 million",
    "one and a half",
    "one and one-half",
    "one-twentieth",
    "five twenty",
    "two thousand, one hundred and fifty",
    "9223372036854775808",
    "0.1234567890123456789",
  )
  expect numbers_in(text) == "?"
}

test "the parts of a date aren't numbers" {
  expect numbers_in("2 on march 5, 2027 and 2027-03-08 3") == "2/1 3/1"
  expect numbers_in("on 20270305, date: 20270308, shares: 20270305") == "20270305/1"
}

test "any whole number reads back, with or without commas" (number: Size) {
  expect numbers_in("{number} or {number.with_commas()}") == "{number}/1 {number}/1"
}
