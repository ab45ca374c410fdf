// Turns the rows and the review list into a worklist for the holdings, and writes it as CSV.
import time { Date }
import ./actions { Notice, times_in }
import ./events { Event }
import ./holdings { Holding, Shares }
import ./ratio { Ratio }
import ./report { Report, Review, Row }
import ./schedule { Schedule }
import ./sheet { Sheet, holds_all }

pub type Status = conflict | check | ready | review | unmatched

// `notices` has their numbers, and `subject` is the first one's.
pub type Line {
  holding: Holding?,
  status: Status,
  notices: List<Int>,
  subject: Text,
  due: Date? = none,
  event: Event? = none,
  ratio: Ratio? = none,
  schedule: Schedule? = none,
  entitlement: i128? = none,
}
  claim if @status is :conflict { @ratio is none and @schedule is none }
  claim if @status is :ready { @due is not none }

  // An entitlement is never a share too many or too few.
  claim if @status is :ready and @event != Event.merger and @ratio is some(ratio) {
    @holding is some(holding)
      and @entitlement is some(whole)
      and whole * ratio.old_shares
        <= holding.shares * ratio.new_shares
        < (whole + 1) * ratio.old_shares
  } else {
    @entitlement is none
  }

// How often a notice is listed on the lines of one holding, or on the unmatched lines.
spec fn times_listed(all: [Line], holding: Holding?, number: Int) -> Int {
  all.sum(line => if line.holding == holding {
    line.notices.count(each => each == number)
  } else {
    0
  })
}

spec fn rows_naming(report: Report, holding: Holding, number: Int) -> Int {
  report.rows.count(row => row.number == number and row.named.has(holding))
}

spec fn reviews_naming(report: Report, holding: Holding, number: Int) -> Int {
  report.reviews.count(review => review.number == number and review.named.has(holding))
}

// Whether nothing in the report speaks against acting on this line.
spec fn is_safe_to_act_on(line: Line, report: Report) -> Bool {
  line.holding is some(holding)
    and report.reviews.all(review => not review.named.has(holding))
    and rows_agree(line, report.rows)
}

spec fn rows_agree(line: Line, rows: [Row]) -> Bool {
  every one in rows {
    every other in rows {
      if line.notices.has(one.number) and line.notices.has(other.number) {
        not actions.clash(one.terms, other.terms)
      }
    }
  }
}

// Whether any two numbers on the line are those of two of these notices that agree.
spec fn notices_agree(line: Line, notices: [Notice]) -> Bool {
  every first in line.notices {
    every second in line.notices {
      any one in notices {
        any other in notices {
          one.number == first
            and other.number == second
            and not actions.clash(one.terms, other.terms)
        }
      }
    }
  }
}

pub fn lines(report: Report) -> List<Line> {
  claim every line in result {
    if line.status is :ready { is_safe_to_act_on(line, report) }
  }

  // A report has each number once. So a notice is on one line of each holding that it names, and on
  // no other holding's. It's on an unmatched line if it's classified and names none.
  claim every holding: Holding {
    every number: Int {
      times_listed(result, holding, number)
        == rows_naming(report, holding, number) + reviews_naming(report, holding, number)
    }
  }

  claim every number: Int {
    times_listed(result, none, number)
      == report.rows.count(row => row.number == number and row.named.is_empty())
  }

  doubted = reviews_by_holding(report.reviews)
  matched = review_lines(doubted) + all_action_lines(report, doubted)
  unmatched = unmatched_lines(report.rows)
  prove every holding: Holding {
    every number: Int {
      times_listed(review_lines(doubted), holding, number)
          == reviews_naming(report, holding, number)
        and times_listed(unmatched, holding, number) == 0
    }
  }

  in_order(matched) + unmatched
}

// Nothing that was read is lost on the way to the worklist, or acted on twice.
pub proof fn each_notice_is_listed_once(report: Report) {
  claim if lines(report) returns all { lists_each_notice_once(all, report) }

  prove every row in report.rows {
    every holding in row.named {
      rows_naming(report, holding, row.number) + reviews_naming(report, holding, row.number) == 1
    }
  } by {
    is_named_once(report, holding, row.number)
  }

  prove every review in report.reviews {
    every holding in review.named {
      rows_naming(report, holding, review.number) + reviews_naming(report, holding, review.number)
        == 1
    }
  } by {
    is_named_once(report, holding, review.number)
  }
}

proof fn is_named_once(report: Report, holding: Holding, number: Int) {
  require report.rows.any(row => row.number == number and row.named.has(holding))
    or report.reviews.any(review => review.number == number and review.named.has(holding))
  claim rows_naming(report, holding, number) + reviews_naming(report, holding, number) == 1

  prove rows_naming(report, holding, number) <= report.rows.count(row => row.number == number)
}

spec fn lists_each_notice_once(all: [Line], report: Report) -> Bool {
  report.rows.all(row => not row.named.is_empty() or times_listed(all, none, row.number) == 1)
    and every row in report.rows {
      every holding in row.named { times_listed(all, holding, row.number) == 1 }
    }
    and every review in report.reviews {
      every holding in review.named { times_listed(all, holding, review.number) == 1 }
    }
}

fn in_order(unsorted: [Line]) -> List<Line> {
  claim every line in result { unsorted.has(line) }
  claim every holding: Holding? {
    every number: Int {
      times_listed(result, holding, number) == times_listed(unsorted, holding, number)
    }
  }

  unsorted.sorted_by(line => sort_key(line))
}

// A line with no due date comes first.
fn sort_key(line: Line) -> (Int, Str, Int) {
  day = if line.due is some(date) { date.day_number() } else { Int.min_value() }
  (day, if line.holding is some(holding) { holding.isin[..] } else { "" }, line.notices[0])
}

// What a line needs of a notice in the review list.
data Doubted { number: Int, subject: Text }

fn doubted_of(review: Review) -> Doubted {
  Doubted { number: review.number, subject: review.envelope.subject }
}

fn reviews_by_holding(reviews: [Review]) -> Map<Holding, List<Doubted>> {
  claim every holding: Holding {
    (result.get(holding) else [])
      == reviews.filter(review => review.named.has(holding)).map(doubted_of)
  }

  var by_holding = Map<Holding, List<Doubted>>()
  for review in reviews {
    for holding in review.named {
      by_holding.get_or_insert(holding, []).push(doubted_of(review))
    }
  }

  by_holding
}

fn review_lines(doubted: Map<Holding, List<Doubted>>) -> List<Line> {
  claim every line in result { line.status is :review and line.holding is not none }
  claim every holding: Holding {
    every number: Int {
      times_listed(result, holding, number)
        == (doubted.get(holding) else []).count(notice => notice.number == number)
    }
  }

  var found = List<Line>()
  for holding, notices in doubted {
    invariant every held: Holding {
      every number: Int {
        times_listed(found, held, number)
          == if _rest.has(held) {
            0
          } else {
            (doubted.get(held) else []).count(notice => notice.number == number)
          }
      }
    }

    numbers = notices.map(notice => notice.number)
    found.push(Line { holding, status: :review, notices: numbers, subject: notices[0].subject })
  }

  found
}

fn all_action_lines(report: Report, doubted: Map<Holding, List<Doubted>>) -> List<Line> {
  claim every line in result {
    line.holding is some(holding)
      and if line.status is :ready { not doubted.has(holding) and rows_agree(line, report.rows) }
  }

  claim every holding: Holding {
    every number: Int {
      times_listed(result, holding, number) == rows_naming(report, holding, number)
    }
  }

  by_holding = notices_by_holding(report.rows)
  var found = List<Line>()
  for holding, notices in by_holding {
    invariant every line in found {
      line.holding is some(held)
        and if line.status is :ready { not doubted.has(held) and rows_agree(line, report.rows) }
    }

    invariant every held: Holding {
      every number: Int {
        times_listed(found, held, number)
          == if _rest.has(held) { 0 } else { times_in(by_holding.get(held) else [], number) }
      }
    }

    added = action_lines(holding, notices, is_doubted: doubted.has(holding))
    prove every line in added {
      if line.status is :ready { rows_agree(line, report.rows) }
    } by {
      agreement_carries_over(line, notices, report)
    }

    found.append(added)
  }

  found
}

proof fn agreement_carries_over(line: Line, notices: [Notice], report: Report) {
  require every notice in notices {
    report.rows.any(row => row.number == notice.number and row.terms == notice.terms)
  }

  require notices_agree(line, notices)
  claim rows_agree(line, report.rows)
}

fn notices_by_holding(rows: [Row]) -> Map<Holding, List<Notice>> {
  claim every holding: Holding {
    (result.get(holding) else []) == rows.filter(row => row.named.has(holding)).map(notice_of)
  }

  var by_holding = Map<Holding, List<Notice>>()
  for row in rows {
    for holding in row.named { by_holding.get_or_insert(holding, []).push(notice_of(row)) }
  }

  by_holding
}

fn notice_of(row: Row) -> Notice {
  Notice {
    number: row.number,
    subject: row.envelope.subject,
    terms: row.terms,
    effective: row.effective,
    names_several: row.named.size > 1,
  }
}

fn action_lines(holding: Holding, notices: [Notice], is_doubted: Bool) -> List<Line> {
  claim every line in result {
    line.holding == holding
      and if line.status is :ready { not is_doubted and notices_agree(line, notices) }
  }

  claim every number: Int {
    times_listed(result, holding, number) == times_in(notices, number)
  }

  actions.group(notices).map(action => action_line(holding, action, is_doubted))
}

// `is_doubted` means that a notice in the review list names the holding.
fn action_line(holding: Holding, notices: [Notice], is_doubted: Bool) -> Line {
  require not notices.is_empty()
  claim result.holding == holding and result.notices == notices.map(notice => notice.number)
  claim actions.is_due_date(notices, result.due)

  // The status is the first that fits.
  claim if actions.disagree(notices) {
    result.status is :conflict
  } else {
    needs_check = result.due is none or is_doubted or notices.any(notice => notice.names_several)
    result.status == if needs_check { Status.check } else { Status.ready }
      and result.schedule is some(schedule)
      and actions.are_terms_of(notices, result.ratio, schedule)
  }

  event = actions.event_of(notices)
  agreed = actions.agreed_terms(notices)
  due = actions.due_date(notices)
  status: Status = if agreed is none {
    :conflict
  } else if due is none or is_doubted or notices.any(notice => notice.names_several) {
    :check
  } else {
    :ready
  }

  // In a merger, the holding may be the buyer.
  ratio = agreed?.ratio
  is_entitled = status is :ready and event is not :merger
  Line {
    holding,
    status,
    notices: notices.map(notice => notice.number),
    subject: notices[0].subject,
    due,
    event,
    ratio,
    schedule: agreed?.schedule,
    entitlement: if is_entitled {
      ratio.map(given => entitlement(holding.shares, given))
    } else {
      none
    },
  }
}

fn entitlement(shares: Shares, ratio: Ratio) -> i128 {
  i128(shares) * ratio.new_shares / ratio.old_shares
}

fn unmatched_lines(rows: [Row]) -> List<Line> {
  claim every line in result { line.status is :unmatched and line.holding is none }
  claim every number: Int {
    times_listed(result, none, number)
      == rows.count(row => row.number == number and row.named.is_empty())
  }

  rows.filter(row => row.named.is_empty()).map(unmatched_line)
}

fn unmatched_line(row: Row) -> Line {
  Line {
    holding: none,
    status: :unmatched,
    notices: [row.number],
    subject: row.envelope.subject,
    due: actions.due_date([notice_of(row)]),
    event: row.terms.event,
    ratio: row.terms.ratio,
    schedule: row.terms.schedule,
  }
}

const headings: List<Text> = [
  "isin", "due", "status", "event", "new_shares", "old_shares", "record_date", "ex_date",
  "payment_date", "entitlement", "notices", "subject",
]

pub fn csv(report: Report) -> Text { sheet.with_quoted_cells(sheet_text(lines(report))) }

fn sheet_text(all: [Line]) -> Text {
  // The text reads back as the headings, and then each line's cells.
  spec written = sheet.lines_of(result)
  claim sheet.is_safe_csv(result) and written.size == all.size + 1
  claim holds_all(written[0], headings)
    and every at, line in all { holds_all(written[at + 1], cells(line)) }

  var out = Sheet.new()
  out.add(headings)
  for done, line in all {
    invariant out.lines.size == done + 1 and out.lines[0] == headings
    invariant every at in 0..done { out.lines[at + 1] == cells(all[at]) }

    out.add(cells(line))
  }

  out.into_text()
}

fn cells(line: Line) -> List<Text> {
  [
    line.holding?.isin else "",
    date_cell(line.due),
    line.status.name,
    line.event?.title else "",
    line.ratio.map(ratio => "{ratio.new_shares}") else "",
    line.ratio.map(ratio => "{ratio.old_shares}") else "",
    date_cell(line.schedule?.record),
    date_cell(line.schedule?.ex),
    date_cell(line.schedule?.payment),
    line.entitlement.map(shares => "{shares}") else "",
    line.notices.map(number => "{number}").join(" "),
    report.printable(line.subject),
  ]
}

fn date_cell(date: Date?) -> Text { date.map(given => "{given}") else "" }
