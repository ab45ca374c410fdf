// Follows whole notices from the mail to their row or their reason for review.
import csv
import ./phrases { Finder }
import ./report { Report }

// Returns the row's cells from the event on, or else the reason for review.
fn outcome_of(message: Str, finder: Finder) -> Text {
  var report = Report.new()
  report.add(message, finder, none)
  sheet = if report.rows.is_empty() { report.reviews_csv() } else { report.rows_csv() }
  csv.rows(sheet, ',')[1][4..].join(",")
}

fn outcome(subject: Str, body: Str) -> Text {
  outcome_of("Subject: {subject}\n\n{body}\n", Finder.new())
}

const called_off = "the event may have been called off or postponed"
const both_dates = "Record date: March 5, 2027\nPay date: March 19, 2027"

test "a subject can call off the event" {
  subject = each(
    "CANCELLED: Acme cash dividend",
    "Acme and Bolt terminate merger agreement",
    "Cole suspends quarterly dividend",
    "Withdrawal of Dane rights offering",
  )
  expect outcome(subject, both_dates) == called_off
}

test "the text can call off the event" {
  body = each(
    "Acme has cancelled its 1-for-10 reverse stock split. The record date was March 5, 2027.",
    "Bolt cash dividend\nStatus: CANCELLED\nRecord date: March 5, 2027",
    "Cole and Dane have mutually agreed to terminate their merger agreement.",
    "Elm is suspending its quarterly dividend.",
    "The Board does not recommend a final dividend for 2026.",
    "The board decided not to pay an interim dividend.",
  )
  expect outcome("Update", body) == called_off
}

test "the small print of a live event keeps its row" {
  expect outcome("Elm cash dividend", both_dates) == "dividend,,,,2027-03-05,,2027-03-19"
  expect outcome(
    "Hay merger",
    "In the merger, each share will be cancelled and converted into 0.75 shares of Ivy.",
  ) == "merger,3,4,,,,"
  expect outcome(
    "Jet rights offering",
    "Record date: March 5, 2027\n\nJet may terminate the rights offering at any time.",
  ) == "rights issue,,,,2027-03-05,,"
}
