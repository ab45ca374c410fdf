// The tests in this folder follow whole notices from the mail to their row or their reason for
// review. Each file has one rule's tests, and this one has what they share.
import csv
import ../phrases { Finder }
import ../report { Report }

// Returns the row's cells from the event on, or else the reason for review. The cells are the
// event, the new and old shares, and the announcement, record, ex and payment dates. An
// effective date, which only the worklist shows, comes after them if there is one.
pub fn outcome_of(message: Str, finder: Finder) -> Text {
  var report = Report.new()
  report.add(message, finder, none)
  sheet = if report.rows.is_empty() { report.reviews_csv() } else { report.rows_csv() }
  cells = csv.rows(sheet, ',')[1][4..].join(",")
  if report.rows.first()?.effective is some(date) { "{cells} effective {date}" } else { cells }
}

pub fn outcome(subject: Str, body: Str) -> Text {
  outcome_of("Subject: {subject}\n\n{body}\n", Finder.new())
}

// The message is on both sides, so that a failure shows it.
pub fn check(message: Str, expected: Str, finder: Finder) {
  expect "{message} => {outcome_of(message, finder)}" == "{message} => {expected}"
}

pub type Count = Int where 1 <= it <= 1000

// Notices

pub const both_dates = "Record date: March 5, 2027\nPay date: March 19, 2027"

// A cash dividend's message, whose outcome is `live_dividend` unless `text` changes it.
pub fn dividend_with(text: Str) -> Text { "Subject: Cash dividend\n\n{both_dates}\n\n{text}" }

pub const live_dividend = "dividend,,,,2027-03-05,,2027-03-19"

pub fn html_notice(subject: Str, page: Str) -> Text {
  "Subject: {subject}\nContent-Type: text/html\n\n{page}"
}

// The outcome of `body` with a record date of March 5 below it.
pub fn with_record(body: Str) -> Text {
  outcome("Acme notice", "{body}\nRecord date: March 5, 2027")
}

// The outcome of `body` with a paragraph of boilerplate below it.
pub fn with_about(body: Str, about: Str) -> Text {
  outcome("Notice", "{body}\n\nAbout Acme\n{about}")
}

// Two plain bodies, and their rows
pub const plain_dividend = "A cash dividend. Record date: March 5, 2027"
pub const dividend_row = "dividend,,,,2027-03-05,,"
pub const plain_split = "A 3-for-2 stock split."
pub const split_row = "split,3,2,,,,"

// Reasons for review

pub const called_off = "the event may have been called off or postponed"
pub const may_be_reverse = "it mentions a split that may be a reverse split"
pub const is_partial = "may be a limit, or only part of the terms"

pub fn partial(ratio: Str) -> Text { "the ratio '{ratio}' {is_partial}" }
