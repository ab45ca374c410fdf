// Sorts the notices into rows and the review list, and writes both as CSV.
import csv
import printf
import ./dates { DateOrder }
import ./doubts { Doubt }
import ./events { Role }
import ./findings { Findings }
import ./mail { Envelope }
import ./phrases { Finder }
import ./terms { Terms }

// `number` is a notice's position in the archive, counting from 1.
pub data Row { number: Int, envelope: Envelope, terms: Terms }
pub data Review { number: Int, envelope: Envelope, doubt: Doubt }

pub type Report { pub readonly rows: List<Row> = [], pub readonly reviews: List<Review> = [] }
  // Each notice is listed exactly once, so one that's sent for review has no row.
  claim every number: Int {
    @rows.count(row => row.number == number) + @reviews.count(review => review.number == number)
      == if 1 <= number <= @rows.size + @reviews.size { 1 } else { 0 }
  }

  // Both lists are in the archive's order.
  claim every row in @rows { row.number <= @notice_count() }
  claim every review in @reviews { review.number <= @notice_count() }
  claim every at in 1..@rows.size { @rows[at - 1].number < @rows[at].number }
  claim every at in 1..@reviews.size { @reviews[at - 1].number < @reviews[at].number }

pub fn Report.new() -> Report { Report {} }
pub fn Report.notice_count(self) -> Int { @rows.size + @reviews.size }

spec fn Report.ends_with_review(self, message: [u8], doubt: Doubt) -> Bool {
  @reviews.last() is some(review)
    and review.number == @notice_count()
    and review.envelope == mail.envelope(message)
    and review.doubt == doubt
}

pub fn Report.add(edit self, message: [u8], finder: Finder, order: DateOrder?) {
  claim @notice_count() == (old self).notice_count() + 1
  claim every at, row in old @rows { @rows.get(at) == row }
  claim every at, review in old @reviews { @reviews.get(at) == review }

  // A notice gets a row exactly when its terms can be settled, and the row holds those terms.
  claim if mail.texts(message) returns texts
      and Terms.of(Findings.of(texts, finder, order)) returns settled {
    @rows.last() is some(row)
      and row.number == @notice_count()
      and row.envelope == mail.envelope(message)
      and row.terms == settled
  } else {
    @rows == old @rows
  }

  // Otherwise it goes to review, with the reason that was found.
  claim if mail.texts(message) fails doubt { @ends_with_review(message, doubt) }
  claim if mail.texts(message) returns texts
      and Terms.of(Findings.of(texts, finder, order)) fails doubt {
    @ends_with_review(message, doubt)
  }

  number = @notice_count() + 1
  envelope = mail.envelope(message)
  terms = Terms.of(Findings.of(mail.texts(message), finder, order)) catch doubt {
    @reviews.push(Review { number, envelope, doubt })
    return
  }

  @rows.push(Row { number, envelope, terms })
}

pub fn Report.rows_csv(self) -> Text {
  var sheet = new_sheet(terms_columns())
  for row in @rows {
    sheet.write_row(envelope_cells(row.number, row.envelope) + cells(row.terms))
  }

  sheet.take_text()
}

pub fn Report.reviews_csv(self) -> Text {
  var sheet = new_sheet(["reason"])
  for review in @reviews {
    reason = printable(review.doubt.explanation())
    sheet.write_row(envelope_cells(review.number, review.envelope) + [reason])
  }

  sheet.take_text()
}

// Senders choose the envelope's text, so a spreadsheet must not run it as a formula.
fn new_sheet(more_columns: List<Text>) -> csv.Writer {
  var sheet = csv.Writer.for_people(',', line_ending: :lf)
  envelope_columns: List<Text> = ["notice", "message_id", "from", "subject"]
  sheet.write_row(envelope_columns + more_columns)
  sheet
}

fn envelope_cells(number: Int, envelope: Envelope) -> List<Text> {
  [
    "{number}",
    printable(envelope.message_id),
    printable(envelope.sender),
    printable(envelope.subject),
  ]
}

// The ratio has two columns, since a spreadsheet would take 1:10 for a time.
fn terms_columns() -> List<Text> {
  var columns: List<Text> = ["event", "new_shares", "old_shares"]
  for role in Role.all { columns.push("{role.name}_date") }
  columns
}

fn cells(terms: Terms) -> List<Text> {
  var row: List<Text> = [
    terms.event.title,
    terms.ratio.map(ratio => "{ratio.new_shares}") else "",
    terms.ratio.map(ratio => "{ratio.old_shares}") else "",
  ]
  for role in Role.all {
    row.push(terms.schedule.date(role).map(date => "{date}") else "")
  }

  row
}

fn printable(text: Str) -> Text { printf.replace_control_chars(text.words().list().join(" ")) }
