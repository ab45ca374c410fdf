// Turns the rows and the review list into a worklist for the holdings, and writes it as CSV.
import time { Date }
import ./actions { Notice }
import ./events { Event }
import ./holdings { Holding, Shares }
import ./ratio { Ratio }
import ./report { Report, Row }
import ./schedule { Schedule }
import ./sheet { Sheet }

pub type Status = conflict | check | ready | review | unmatched

// `notices` has their numbers, and `subject` is the first one's.
pub data Line {
  holding: Holding?,
  status: Status,
  notices: List<Int>,
  subject: Text,
  due: Date? = none,
  event: Event? = none,
  ratio: Ratio? = none,
  schedule: Schedule? = none,
  entitlement: i128? = none,
}

pub fn lines(report: Report) -> List<Line> {
  doubted = review_lines(report)
  var matched = doubted.values()
  for holding, notices in notices_by_holding(report.rows) {
    matched.append(action_lines(holding, notices, is_doubted: doubted.has(holding)))
  }

  matched.sort_by(line => sort_key(line))
  matched + report.rows.filter(row => row.named.is_empty()).map(unmatched_line)
}

// A line with no due date comes first.
fn sort_key(line: Line) -> (Int, Str, Int) {
  day = if line.due is some(date) { date.day_number() } else { Int.min_value() }
  (day, if line.holding is some(holding) { holding.isin[..] } else { "" }, line.notices[0])
}

fn review_lines(report: Report) -> Map<Holding, Line> {
  var by_holding = Map<Holding, Line>()
  for review in report.reviews {
    for holding in review.named {
      edit line = by_holding.get_or_insert_by(holding, () => {
        Line { holding, status: :review, notices: [], subject: review.envelope.subject }
      })

      line.notices.push(review.number)
    }
  }

  by_holding
}

fn notices_by_holding(rows: [Row]) -> Map<Holding, List<Notice>> {
  var by_holding = Map<Holding, List<Notice>>()
  for row in rows {
    for holding in row.named { by_holding.get_or_insert(holding, []).push(notice_of(row)) }
  }

  by_holding
}

fn notice_of(row: Row) -> Notice {
  Notice {
    number: row.number,
    subject: row.envelope.subject,
    terms: row.terms,
    effective: row.effective,
    names_several: row.named.size > 1,
  }
}

fn action_lines(holding: Holding, notices: [Notice], is_doubted: Bool) -> List<Line> {
  actions.group(notices).map(action => action_line(holding, action, is_doubted))
}

// `is_doubted` means that a notice in the review list names the holding.
fn action_line(holding: Holding, notices: [Notice], is_doubted: Bool) -> Line {
  require not notices.is_empty()

  event = actions.event_of(notices)
  agreed = actions.agreed_terms(notices)
  due = actions.due_date(notices)
  status: Status = if agreed is none {
    :conflict
  } else if due is none or is_doubted or notices.any(notice => notice.names_several) {
    :check
  } else {
    :ready
  }

  // In a merger, the holding may be the buyer.
  ratio = agreed?.ratio
  is_entitled = status is :ready and event is not :merger
  Line {
    holding,
    status,
    notices: notices.map(notice => notice.number),
    subject: notices[0].subject,
    due,
    event,
    ratio,
    schedule: agreed?.schedule,
    entitlement: if is_entitled {
      ratio.map(given => entitlement(holding.shares, given))
    } else {
      none
    },
  }
}

fn entitlement(shares: Shares, ratio: Ratio) -> i128 {
  i128(shares) * ratio.new_shares / ratio.old_shares
}

fn unmatched_line(row: Row) -> Line {
  Line {
    holding: none,
    status: :unmatched,
    notices: [row.number],
    subject: row.envelope.subject,
    due: actions.due_date([notice_of(row)]),
    event: row.terms.event,
    ratio: row.terms.ratio,
    schedule: row.terms.schedule,
  }
}

const headings: List<Text> = [
  "isin", "due", "status", "event", "new_shares", "old_shares", "record_date", "ex_date",
  "payment_date", "entitlement", "notices", "subject",
]

pub fn csv(report: Report) -> Text { sheet.with_quoted_cells(sheet_text(lines(report))) }

fn sheet_text(all: [Line]) -> Text {
  var out = Sheet.new()
  out.add(headings)
  for line in all { out.add(cells(line)) }
  out.into_text()
}

fn cells(line: Line) -> List<Text> {
  [
    line.holding?.isin else "",
    date_cell(line.due),
    line.status.name,
    line.event?.title else "",
    line.ratio.map(ratio => "{ratio.new_shares}") else "",
    line.ratio.map(ratio => "{ratio.old_shares}") else "",
    date_cell(line.schedule?.record),
    date_cell(line.schedule?.ex),
    date_cell(line.schedule?.payment),
    line.entitlement.map(shares => "{shares}") else "",
    line.notices.map(number => "{number}").join(" "),
    report.printable(line.subject),
  ]
}

fn date_cell(date: Date?) -> Text { date.map(given => "{given}") else "" }
