// Writes notices whose terms are known, and checks the report against the spec's rules.
import csv
import ./events { Event }

type Part = Int where 1 <= it <= 12
type Day = Int where 28 <= it <= 30  // February 2028 has no 30th.
type Layout = captions | sentences | defined_terms | columns | wrapped_reply

data Notice {
  event: Event,
  new_shares: Part,
  old_shares: Part,
  dates: List<(Role, Day)>,
  layout: Layout,
}

table wording(event: Event) -> Str {
  :dividend      => "stock dividend"
  :split         => "stock split"
  :reverse_split => "reverse stock split"
  :merger        => "merger"
  :spinoff       => "spin-off"
  :rights_issue  => "rights offering"
}

fn written(notice: Notice) -> Text {
  opening = "We plan a {notice.new_shares}-for-{notice.old_shares} {wording(notice.event)}."
  dated = notice.dates.map(((role, day)) => ("{role.name} date", "February {day}, 2028"))
  sentences = dated.map(((label, date)) => "The {label} is {date}.").join(" ")
  body = match notice.layout {
    :captions => dated.map(((label, date)) => "{label}: {date}").join("\n")
    :sentences | :wrapped_reply => sentences
    :defined_terms => dated.map(((label, date)) => "{date} (the \"{label}\")").join(" and ")
    :columns => dated.map(cell => cell.0).join("  ") + "\n" + dated.map(cell => cell.1).join("  ")
  }

  text = "{opening}\n\n{body}"
  "Subject: Notice\n\n"
    + if notice.layout is :wrapped_reply { text.replace(" ", "\n> ") } else { text }
}

// Returns the cells that the notice's row should have, or none if it should go to review.
fn expected_cells(notice: Notice) -> List<Text>? {
  var new_shares = Int(notice.new_shares), old_shares = Int(notice.old_shares)
  for factor in reverse 2..=12 {
    if new_shares % factor == 0 and old_shares % factor == 0 {
      new_shares /= factor
      old_shares /= factor
    }
  }

  if notice.event is :split and new_shares <= old_shares { return none }
  if notice.event is :reverse_split and new_shares >= old_shares { return none }
  for (role, day) in notice.dates {
    if day == 30 { return none }
    for (other_role, other_day) in notice.dates {
      if role == other_role and day != other_day { return none }
      if role is :payment and other_role is :record and day < other_day { return none }
    }
  }

  var row: List<Text> = [notice.event.name.replace("_", " "), "{new_shares}", "{old_shares}"]
  for role in [Role.announcement, :record, :ex, :payment] {
    row.push(
      if notice.dates.first_where(date => date.0 == role) is some(date) {
        "2028-02-{date.1}"
      } else {
        ""
      }
    )
  }

  row
}

fn check(notices: [Notice]) {
  finder = Finder.new()
  var report = Report.new(), rows = List<List<Text>>(), reviewed = List<Text>()
  for at, notice in notices {
    report.add(written(notice), finder, none)
    envelope: List<Text> = ["{at + 1}", "", "", "Notice"]
    if expected_cells(notice) is some(row) {
      rows.push(envelope + row)
    } else {
      reviewed.push("{at + 1}")
    }
  }

  expect csv.rows(report.rows_csv(), ',')[1..] == rows
  expect csv.rows(report.reviews_csv(), ',')[1..].map(row => row[0]) == reviewed
}

test "the report matches a simple model" (notices: List<Notice>) { check(notices) }

test "every pair of dates, in every layout" {
  var notices = List<Notice>()
  layout = each(Layout.all)
  for first in Role.all {
    for second in Role.all {
      for day in 28..=30 {
        dates: List<(Role, Day)> = [(first, 29), (second, day)]
        notices.push(Notice { event: :split, new_shares: 6, old_shares: 4, dates, layout })
      }
    }
  }

  check(notices)
}

// Words and marks that the readers treat specially.
const vocabulary: [Str] = [
  "split", "stock", "dividend", "record", "date", "ex", "payable", "of", "for", "each", "every",
  "share", "into", "one", "and", "a", "half", "hundred", "ratio", "exchange", "is", "the", "on",
  "declared", "March", "2027", "5", "0", "31", "9223372036854775807", ":", "-", "/", ".", ",", "(",
  ")", "%", "|", "\n", "\n\n",
]

fn jumble(picks: [(u8, Bool)]) -> Text {
  picks
    .map(((pick, has_space)) => {
      "{vocabulary[Int(pick) % vocabulary.size]}{if has_space { " " } else { "" }}"
    })
    .join("")
}

test "no text around a reverse split makes it a plain split" (
  before: List<(u8, Bool)>,
  after: List<(u8, Bool)>,
) {
  finder = Finder.new()
  var report = Report.new()
  for phrase in [
    "reverse split",
    "Reverse-\nSplit",
    "share consolidation",
    "share rollback",
    "R/S",
  ] {
    report.add("Subject: Stock split\n\n{jumble(before)} {phrase} {jumble(after)}", finder, none)
  }

  expect report.rows.all(row => row.terms.event is :reverse_split)
}

test "boilerplate never makes or alters a row, and a reverse split in it stops a plain split" (
  notice: Notice,
  before: List<(u8, Bool)>,
  after: List<(u8, Bool)>,
) {
  finder = Finder.new()
  var report = Report.new()
  report.add(written(notice), finder, none)
  for middle in ["valves", "reverse split"] {
    about = "{jumble(before)} {middle} {jumble(after)}".replace("\n", " ")
    report.add("{written(notice)}\n\nAbout Acme\n{about}", finder, none)
  }

  for row in report.rows {
    expect report.rows[0].number == 1 and row.terms == report.rows[0].terms
    expect row.number != 3 or row.terms.event is not :split
  }
}

test "the envelope keeps its columns and its line, whatever it holds" {
  (subject, shown) = each(
    ("Acme, \"Bolt\" & Cole", "Acme, \"Bolt\" & Cole"),
    ("=?utf-8?Q?one=0D=0A9,,,two?=", "one 9,,,two"),
    ("folded\n \t line", "folded line"),
    ("=?utf-8?Q?Soci=C3=A9t=C3=A9=E2=80=AE?=", "Société\u{fffd}"),
    ("-2+3", "'-2+3"),
  )
  finder = Finder.new()
  var report = Report.new()
  for body in ["A merger", "Lunch"] {
    report.add("Message-ID: <7@a>\nFrom: Ann <b@c>\nSubject: {subject}\n\n{body}", finder, none)
  }

  for at, text in [report.rows_csv(), report.reviews_csv()] {
    expect text.count("\n") == 2
    expect csv.rows(text, ',')[1][..4] == ["{at + 1}", "<7@a>", "Ann <b@c>", shown]
  }
}

test "a row or a review keeps the holdings that its notice names, and a row its effective date" {
  held = Holdings.parse("isin,ticker,shares\nUS00462K1060,NYSE:ACM,7\nGB00B4X7QT25,,9\n")
  finder = Finder.new()
  var report = Report.new()
  for (message, is_whole) in [
    ("Subject: Merger effective 9 Mar 2027\n\nNYSE: ACM, effective 8 Mar 2027", true),
    ("Subject: Lunch with NYSE: ACM\n\n", true),
    ("Subject: Merger\nContent-Type: text/html\n\n<s>NYSE: ACM</s>", true),
    ("NYSE: ACM\n\nA merger.", false),
  ] {
    report.add(message, finder, none, is_whole, held)
  }

  acme = Set.of([Holding { isin: "US00462K1060", shares: 7 }])
  expect report.rows.map(row => (row.named, row.effective)) == [(acme, Date.of(2027, 3, 8))]
  expect report.reviews.map(review => review.named) == [acme, acme, acme]
}
