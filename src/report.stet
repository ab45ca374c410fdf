// Sorts the notices into rows and the review list, and writes both as CSV.
import printf
import time { Date }
import ./dates { DateOrder }
import ./doubts { Doubt }
import ./events { Role }
import ./holdings { Holding, Holdings }
import ./mail { Envelope, Passage }
import ./phrases { Finder }
import ./sheet { Sheet, holds_all }
import ./terms { Terms }
import ./verdict { Verdict }

// `number` is a notice's position in the archive, counting from 1. `named` has the holdings that it
// names, and `effective` is its earliest effective date.
pub data Row {
  number: Int,
  envelope: Envelope,
  terms: Terms,
  effective: Date?,
  named: Set<Holding>,
}

pub data Review { number: Int, envelope: Envelope, doubt: Doubt, named: Set<Holding> }

// A message that was added. If it isn't whole, it may be only part of a notice.
pub data Added { bytes: List<u8>, is_whole: Bool }

pub type Report {
  pub readonly rows: List<Row> = [],
  pub readonly reviews: List<Review> = [],
  pub readonly messages: ProofOnly<List<Added>> = proof_only([]),
}
  claim @messages.size == @notice_count()

  // Each notice is listed exactly once, so one that's sent for review has no row.
  claim every number: Int {
    @rows.count(row => row.number == number) + @reviews.count(review => review.number == number)
      == if 1 <= number <= @rows.size + @reviews.size { 1 } else { 0 }
  }

  // Both lists are in the archive's order.
  claim every row in @rows { row.number <= @notice_count() }
  claim every review in @reviews { review.number <= @notice_count() }
  claim every at in 1..@rows.size { @rows[at - 1].number < @rows[at].number }
  claim every at in 1..@reviews.size { @reviews[at - 1].number < @reviews[at].number }

pub fn Report.new() -> Report { Report {} }
pub fn Report.notice_count(self) -> Int { @rows.size + @reviews.size }

spec fn Report.ends_with_review(self, message: [u8], doubt: Doubt) -> Bool {
  @reviews.last() is some(review)
    and review.number == @notice_count()
    and review.envelope == mail.envelope(message)
    and review.doubt == doubt
}

pub fn Report.add(
  edit self,
  message: [u8],
  finder: Finder,
  order: DateOrder?,
  is_whole: Bool = true,
  held: Holdings? = none,
) {
  claim @notice_count() == (old self).notice_count() + 1
  claim @messages == old @messages + [Added { bytes: message, is_whole }]
  claim every at, row in old @rows { @rows.get(at) == row }
  claim every at, review in old @reviews { @reviews.get(at) == review }

  // A notice gets a row exactly when it's whole and its terms can be settled, and the row holds
  // those terms.
  claim if is_whole
      and mail.texts(message) returns texts
      and Verdict.of(texts, finder, order) returns settled {
    @rows.last() is some(row)
      and row.number == @notice_count()
      and row.envelope == mail.envelope(message)
      and row.terms == settled.terms
      and row.effective == settled.effective
      and row.named == named_in(texts, held)
  } else {
    @rows == old @rows
  }

  // Otherwise it goes to review, with the reason that was found.
  claim if not is_whole { @ends_with_review(message, :cut_in_two) }
  claim if is_whole and mail.texts(message) fails doubt { @ends_with_review(message, doubt) }
  claim if is_whole
      and mail.texts(message) returns texts
      and Verdict.of(texts, finder, order) fails doubt {
    @ends_with_review(message, doubt)
  }

  // A review keeps the holdings that are named in all that can be read of it.
  claim if @rows.size == (old @rows).size {
    @reviews.last() is some(review)
      and if is_whole and mail.texts(message) returns texts {
        review.named == named_in(texts, held)
      } else {
        review.named == named_in_damaged(message, held)
      }
  }

  number = @notice_count() + 1
  envelope = mail.envelope(message)
  @messages = proof_only(@messages + [Added { bytes: message, is_whole }])
  if not is_whole {
    @reviews.push(Review {
      number,
      envelope,
      doubt: :cut_in_two,
      named: named_in_damaged(message, held),
    })

    return
  }

  texts = mail.texts(message) catch doubt {
    @reviews.push(Review { number, envelope, doubt, named: named_in_damaged(message, held) })
    return
  }

  named = named_in(texts, held)  // Boilerplate counts here, as it's often where the ticker is.
  verdict = Verdict.of(texts, finder, order) catch doubt {
    @reviews.push(Review { number, envelope, doubt, named })
    return
  }

  @rows.push(Row { number, envelope, terms: verdict.terms, effective: verdict.effective, named })
}

fn named_in(texts: [Passage], held: Holdings?) -> Set<Holding> {
  if held is some(holdings) { holdings.named_in(texts) } else { Set() }
}

fn named_in_damaged(message: [u8], held: Holdings?) -> Set<Holding> {
  if held is some(holdings) { holdings.named_in(mail.readable_texts(message)) } else { Set() }
}

// The ratio has two columns, since a spreadsheet would take 1:10 for a time.
const row_headings: List<Text> = [
  "notice", "message_id", "from", "subject", "event", "new_shares", "old_shares",
  "announcement_date", "record_date", "ex_date", "payment_date",
]

const review_headings: List<Text> = ["notice", "message_id", "from", "subject", "reason"]

// Whether `text` reads back as the headings, and then one line for each row.
pub spec fn Report.has_rows_in(self, text: [u8]) -> Bool {
  lines = sheet.lines_of(text)
  sheet.is_safe_csv(text)
    and lines.size == @rows.size + 1
    and holds_all(lines[0], row_headings)
    and every at, row in @rows { holds_all(lines[at + 1], row_cells(row)) }
}

pub spec fn Report.has_reviews_in(self, text: [u8]) -> Bool {
  lines = sheet.lines_of(text)
  sheet.is_safe_csv(text)
    and lines.size == @reviews.size + 1
    and holds_all(lines[0], review_headings)
    and every at, review in @reviews { holds_all(lines[at + 1], review_cells(review)) }
}

pub fn Report.rows_csv(self) -> Text {
  claim @has_rows_in(result)

  var out = Sheet.new()
  out.add(row_headings)
  for done, row in @rows {
    invariant out.lines.size == done + 1 and out.lines[0] == row_headings
    invariant every at in 0..done { out.lines[at + 1] == row_cells(@rows[at]) }

    out.add(row_cells(row))
  }

  out.into_text()
}

pub fn Report.reviews_csv(self) -> Text {
  claim @has_reviews_in(result)

  var out = Sheet.new()
  out.add(review_headings)
  for done, review in @reviews {
    invariant out.lines.size == done + 1 and out.lines[0] == review_headings
    invariant every at in 0..done { out.lines[at + 1] == review_cells(@reviews[at]) }

    out.add(review_cells(review))
  }

  out.into_text()
}

fn row_cells(row: Row) -> List<Text> {
  spec terms = row.terms
  claim result.size == row_headings.size and begins_with_envelope(result, row.number, row.envelope)
  claim under("event", result) == terms.event.title
  claim if terms.ratio is some(ratio) {
    under("new_shares", result) == "{ratio.new_shares}"
      and under("old_shares", result) == "{ratio.old_shares}"
  } else {
    under("new_shares", result) == "" and under("old_shares", result) == ""
  }

  claim shows_date(under("announcement_date", result), terms.schedule.announcement)
  claim shows_date(under("record_date", result), terms.schedule.record)
  claim shows_date(under("ex_date", result), terms.schedule.ex)
  claim shows_date(under("payment_date", result), terms.schedule.payment)

  envelope_cells(row.number, row.envelope) + cells(row.terms)
}

fn review_cells(review: Review) -> List<Text> {
  claim result.size == 5 and begins_with_envelope(result, review.number, review.envelope)
  claim result[4] == printable(review.doubt.explanation())

  envelope_cells(review.number, review.envelope) + [printable(review.doubt.explanation())]
}

spec fn begins_with_envelope(line: [Text], number: Int, envelope: Envelope) -> Bool {
  line.size >= 4
    and line[0] == "{number}"
    and line[1] == printable(envelope.message_id)
    and line[2] == printable(envelope.sender)
    and line[3] == printable(envelope.subject)
}

spec fn under(heading: Str, line: [Text]) -> Text? {
  line.get(try row_headings.find_where(each => each == heading))
}

spec fn shows_date(cell: Text?, date: Date?) -> Bool {
  if date is some(given) { cell == "{given}" } else { cell == "" }
}

fn envelope_cells(number: Int, envelope: Envelope) -> List<Text> {
  [
    "{number}",
    printable(envelope.message_id),
    printable(envelope.sender),
    printable(envelope.subject),
  ]
}

fn cells(terms: Terms) -> List<Text> {
  var row: List<Text> = [
    terms.event.title,
    terms.ratio.map(ratio => "{ratio.new_shares}") else "",
    terms.ratio.map(ratio => "{ratio.old_shares}") else "",
  ]
  for role in Role.all {
    row.push(terms.schedule.date(role).map(date => "{date}") else "")
  }

  row
}

pub fn printable(text: Str) -> Text {
  // A cell can't break its line or control a terminal.
  claim every byte in result.bytes { byte >= ' ' and byte != 127 }

  printf.replace_control_chars(text.words().list().join(" "))
}
