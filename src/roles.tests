import ./dates
import ./phrases
import ./tokens

// Lists each mention's role and its day of the month, with a ? if it isn't certain.
fn roles_in(text: Str) -> Text {
  folded = tokens.fold(text)
  all = tokens.tokenize(folded)
  found = mentions(all, phrases.Finder.new().find_all(all), dates.find_all(all, none))
  found
    .map(mention => {
      day = if mention.date is :exact(date) { "{date.day}" } else { "({mention.spelling})" }
      "{mention.role.name} {day}{if mention.is_certain { "" } else { "?" }}"
    })
    .join(", ")
}

test "a label names the date after it" {
  text = each(
    "Record date: March 5, 2027",
    "Record Date ........ 2027-03-05",
    "RECORD DATE\n\n5 March 2027",
    "Record date:\n\nClose of business on March 5, 2027",
    "Record date for entitlements ...... 6.00 p.m. on 5 March 2027",
    "Record date for the dividend: 17:00 on 5 March 2027",
    "The record date has been set for Friday, March 5, 2027.",
    "The record date for determining the holders entitled to it will be March 5, 2027.",
    "holders of record at 5:00 p.m., New York City time, on March 5, 2027",
    "holders of record of Acme common stock as of the close of business on March 5, 2027",
  )
  expect roles_in(text) == "record 5"
}

test "a label names the date before it" {
  text = each(
    `on March 5, 2027 (the "Record Date")`,
    `effective date of March 5, 2027 (Record Date)`,
    "The Board fixed March 5, 2027 as the record date.",
    "the March 5, 2027 record date",
  )
  expect roles_in(text) == "record 5"
}

test "each label in a sentence or a list gets its own date" {
  expect roles_in("payable on March 20, 2027 to holders of record on March 5, 2027")
    == "payment 20, record 5"
  expect roles_in("Ex-date: 4 Mar 2027\nRecord date: TBD\nPay date: 20 Mar 2027")
    == "ex 4, payment 20"
  expect roles_in("4 Mar 2027  Ex-date\n5 Mar 2027  Record date\n20 Mar 2027  Payment date")
    == "ex 4, record 5, payment 20"
}

test "several labels are matched with their dates in order" {
  expect roles_in("Ex Date  Record Date  Payable Date\n---\n2027-03-04  2027-03-05  2027-03-20")
    == "ex 4, record 5, payment 20"
  expect roles_in("The record date and the payment date are 5 March 2027 and 20 March 2027.")
    == "record 5, payment 20"
  expect roles_in("The ex-date and record date is March 5, 2027.") == "ex 5, record 5"
}

test "a date for something else has no role" {
  expect roles_in("Record date: TBD\nEffective date: March 20, 2027") == ""
  expect roles_in("Hold on the record date. March 20, 2027 is a Saturday.") == ""
  expect roles_in("Record Date\n\nOn March 20, 2027 we will write again.") == ""
  expect roles_in("payable March 20, 2027 for the quarter ended December 31, 2026") == "payment 20"
}

test "a second date near a label is uncertain" {
  expect roles_in("Record date: March 8, 2027 (previously March 5, 2027)") == "record 8, record 5?"
  expect roles_in("Record date: March 5, 2027\nRevised date: March 8, 2027")
    == "record 5, record 8?"
  expect roles_in("Record date: March 5, 2027 (was 3/1)") == "record 5, record (3/1)?"
  expect roles_in("The record date was March 5, 2027. This has been changed to March 8, 2027.")
    == "record 5, record 8?"
  expect roles_in("The record date has moved from March 5, 2027 to March 8, 2027.")
    == "record 5?, record 8?"
  expect roles_in("March 5, 2027 or March 8, 2027 (the Record Date)") == "record 8, record 5?"
  expect roles_in("March 8, 2027 will serve as this year's record date.") == "record 8?"
}

test "a layout that can be read two ways leaves a date uncertain" {
  expect roles_in("Record Date   Pay Date\n2027-03-05   TBD") == "record 5?, payment 5?"
  expect roles_in("5 Mar 2027\nRecord date\n20 Mar 2027\nPayment date") == "record 20, record 5?"
  expect roles_in("If you hold on the record date, on March 20, 2027 you get cash.") == "record 20?"
}

test "the announcement date can come from a verb" {
  text = each(
    "Declared: February 1, 2027",
    "The split was announced on February 1, 2027.",
    "On February 1, 2027, the Board declared a dividend and set the record date.",
    "NEW YORK, Feb. 1, 2027 /Newswire/ -- Acme Inc. today announced the record date.",
  )
  expect roles_in(text) == "announcement 1"
  expect roles_in("Record date announced: March 5, 2027") == "record 5?"
  expect roles_in("Acme announced that it will move on March 5, 2027.") == ""
}

test "digits in place of a date are reported" {
  expect roles_in("Record date: 3/5\nPay date: soon") == "record (3/5)"
  expect roles_in("Record date: Marhc 5 2027") == "record (5)"
  expect roles_in("It is payable on 20.3.") == "payment (20.3)"
  expect roles_in("Amount payable: 0.25. On the record date, 100 shares were held.") == ""
  expect roles_in("Record date: at 5:00 p.m., to be advised") == ""
}

test "one word is a label only as a caption" {
  expect roles_in(
    "Ex: 4 Mar 2027\nRecord: 5 Mar 2027\nPayment: 20 Mar 2027\nEffective: 21 Mar 2027"
  ) == "ex 4, record 5, payment 20"
  expect roles_in("Sales set a record on March 5, 2027") == ""
}

test "a payment date can follow a verb" {
  expect roles_in("a split, distributed on March 20, 2027") == "payment 20"
  expect roles_in("We will pay the dividend on March 22, 2027.") == "payment 22?"
}
