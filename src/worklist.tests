// Writes notices whose terms are known, and compares the worklist with a slow, plain model of it.
import time
import ./holdings { Holdings }
import ./phrases { Finder }

table Security | isin: Str      | quoted: Str    | shares: Int {
  acme         | "US00462K1060" | "NYSE: ACM"    | 1001
  cole         | "CA19325R1082" | "19325R108"    | 999_999_999_999
  gale         | "GB00B4X7QT25" | "GB00B4X7QT25" | 7
}

const file = "isin,ticker,shares\n"
  + "US00462K1060,NYSE:ACM,1001\nCA19325R1082,,999999999999\nGB00B4X7QT25,,7\n"

// Most notices name the same holding, so that actions have several.
type Naming = acme | acme_again | acme_once_more | one(Security) | two | nothing

table Wording   | text: Str                 | event: Str      | new_shares: Int | old_shares: Int {
  cash          | "cash dividend"           | "dividend"      | 0               | 0
  dividend      | "dividend"                | "dividend"      | 0               | 0
  stock         | "5% stock dividend"       | "dividend"      | 1               | 20
  split         | "stock split"             | "split"         | 0               | 0
  three_for_two | "6-for-4 stock split"     | "split"         | 3               | 2
  two_for_one   | "2-for-1 stock split"     | "split"         | 2               | 1
  one_for_ten   | "1-for-10 reverse split"  | "reverse split" | 1               | 10
  merger        | "3-for-4 merger"          | "merger"        | 3               | 4
  rights        | "2-for-7 rights offering" | "rights issue"  | 2               | 7
  canceled      | "split is cancelled"      | ""              | 0               | 0
}

// Days after March 1, 2027, on both sides of each limit.
table Day      | offset: Int {
  first        | 0
  close        | 20
  just_too_far | 21
  chained      | 41
  far          | 181
}

data Mail {
  naming: Naming,
  wording: Wording,
  record: Day?,
  ex: Day?,
  payment: Day?,
  effective: Day?,
}

fn Mail.named(self) -> List<Security> {
  match @naming {
    :acme | :acme_again | :acme_once_more => [:acme]
    :one(security) => [security]
    :two => [:acme, :cole]
    :nothing => []
  }
}

fn Mail.days(self) -> List<Int?> { [@record, @ex, @payment, @effective].map(day => day?.offset) }

fn date_text(offset: Int?) -> Text {
  days = offset else return ""
  "{Date.of(2027, 3, 1)?.plus_days(days) else panic("that's a date")}"
}

fn Mail.written(self, number: Int) -> Text {
  var text = "Subject: N{number}\n\nThe {@wording.text}.\n\n"
  for security in @named() { text.add("See {security.quoted}.\n\n") }
  for at, label in ["Record", "Ex", "Payment", "Effective"] {
    if @days()[at] is some(day) { text.add("{label} date: {date_text(day)}.\n\n") }
  }

  text
}

fn are_allowed(record: Int?, ex: Int?, payment: Int?) -> Bool {
  recorded = record else return true
  (payment else recorded) >= recorded and ((ex else recorded) - recorded).abs() <= 180
}

fn Mail.is_classified(self) -> Bool {
  @wording is not :canceled and are_allowed(@days()[0], @days()[1], @days()[2])
}

fn go_together(a: Mail, b: Mail) -> Bool {
  if a.wording.event.ends_with("split") { return b.wording.event.ends_with("split") }
  is_close = [(0, 0), (1, 1), (2, 2), (0, 1), (1, 0)].any(((of_a, of_b)) => {
    a.days()[of_a] is some(one) and b.days()[of_b] is some(other) and (one - other).abs() <= 20
  })

  a.wording.event == b.wording.event and (a.wording.event != "dividend" or is_close)
}

// A line's cells, in the worklist's order.
type Cells = List<Text>

fn expected_action(mails: [Mail], action: [Int], security: Security?, is_doubted: Bool) -> Cells {
  own = action.map(at => mails[at])
  events = Set.of(own.map(mail => copy mail.wording.event))
  ratios = Set.of(own.map(mail => (mail.wording.new_shares, mail.wording.old_shares)))
    .keys()
    .filter(ratio => ratio != (0, 0))
  days = [0, 1, 2].map(role => Set.of(own.filter_map(mail => mail.days()[role])).keys())
  due = own.flat_map(mail => mail.days().filter_map(day => day)).min()
  is_conflict = events.size > 1
    or ratios.size > 1
    or days.any(given => given.size > 1)
    or not are_allowed(days[0].first(), days[1].first(), days[2].first())
  needs_check = due is none or is_doubted or own.any(mail => mail.named().size > 1)
  status = if security is none {
    "unmatched"
  } else if is_conflict {
    "conflict"
  } else if needs_check {
    "check"
  } else {
    "ready"
  }

  event = if events.size > 1 { "reverse split" } else { own[0].wording.event }
  var cells: Cells = [security?.isin else "", date_text(due), status, event, "", "", "", "", "", ""]
  if not is_conflict {
    for role in 0..3 { cells[6 + role] = date_text(days[role].first()) }
    if ratios is [(new_shares, old_shares)] {
      cells[4] = "{new_shares}"
      cells[5] = "{old_shares}"
      if status == "ready" and event != "merger" and security is some(held) {
        cells[9] = "{held.shares * new_shares / old_shares}"
      }
    }
  }

  cells + last_cells(action)
}

fn last_cells(positions: [Int]) -> Cells {
  [positions.map(at => "{at + 1}").join(" "), "N{positions[0] + 1}"]
}

fn expected_lines(mails: [Mail]) -> List<Cells> {
  positions = List.filled_by(mails.size, at => Int(at))
  var found = List<(Int, Cells)>()
  for security in Security.all {
    naming = positions.filter(at => mails[at].named().has(security))
    doubted = naming.filter(at => not mails[at].is_classified())
    if not doubted.is_empty() {
      start: Cells = [security.isin, "", "review", "", "", "", "", "", "", ""]
      found.push((doubted[0], start + last_cells(doubted)))
    }

    var left = naming.filter(at => mails[at].is_classified())
    while not left.is_empty() {
      var action: List<Int> = [left.remove(0)]
      while left.find_where(at => action.any(old_at => go_together(mails[old_at], mails[at])))
          is some(next) {
        action.push(left.remove(next))
      }

      action.sort()
      found.push((action[0], expected_action(mails, action, security, not doubted.is_empty())))
    }
  }

  found.sort_by(((first, cells)) => (cells[1][..], cells[0][..], first))
  unmatched = positions.filter(at => mails[at].is_classified() and mails[at].named().is_empty())
  found.map(pair => pair.1) + unmatched.map(at => expected_action(mails, [at], none, false))
}

fn lines_for(messages: [Text]) -> List<Line> {
  finder = Finder.new()
  held = Holdings.parse(file)
  var report = Report.new()
  for message in messages { report.add(message, finder, none, held: held) }
  lines(report)
}

fn check(mails: [Mail]) {
  found = lines_for(List.filled_by(mails.size, at => mails[at].written(at + 1)))
  expect found.map(cells) == expected_lines(mails)
}

test "the worklist matches a simple model" (mails: List<Mail>) { check(mails) }

test "it matches for one holding that's never in doubt" (drawn: List<Mail>) {
  check(drawn.filter(mail => mail.is_classified()).map(mail => Mail { ..mail, naming: :acme }))
}

test "it matches for each pair of wordings" {
  first = Mail {
    naming: :acme,
    wording: each(Wording.all),
    record: :first,
    ex: none,
    payment: none,
    effective: none,
  }

  check([first, Mail { ..first, wording: each(Wording.all), payment: :close }])
}

test "an entitlement is exact, however large" {
  [line] = lines_for(["\n19325R108: a 999999999-for-7 stock split. Ex date: 1 Mar 2027"])
    else panic("one notice")
  expect cells(line)[9] == "142857142714142857143"
}
