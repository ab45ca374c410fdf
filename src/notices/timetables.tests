// Each date of a timetable or a table keeps the role of its own line or column.
import ../events { Role }
import ../phrases { Finder }
import ./helpers { both_dates, check, html_notice, live_dividend, outcome, outcome_of }

const other_role = "may be for something else"

// Ways to name a date in a timetable, with its role and its day of March 2027.
table Entry    | label: Str              | role: Role?   | day: Int {
  announced    | "Announced"             | :announcement | 1
  declared     | "Declaration date"      | :announcement | 1
  ex_dividend  | "Ex-dividend"           | :ex           | 4
  ex_date      | "Ex-dividend date"      | :ex           | 4
  goes_ex      | "Shares go ex-dividend" | :ex           | 4
  record       | "Record"                | :record       | 5
  record_date  | "Record date"           | :record       | 5
  on_register  | "Dividend record date"  | :record       | 5
  meeting      | "Meeting"               | none          | 10
  payable      | "Payable"               | :payment      | 19
  paid         | "Dividend paid"         | :payment      | 19
  payment_date | "Payment date"          | :payment      | 19
}

// An entry, and whether its date is still to be confirmed.
type Entries = List<(Entry, Bool)> where it.size <= 5

fn date_cell(entry: Entry, is_open: Bool) -> Text {
  if is_open { "To be confirmed" } else { "{entry.day} March 2027" }
}

fn row_for(entries: [(Entry, Bool)]) -> Text {
  cells = Role.all.map(role => {
    found = entries.first_where(((entry, is_open)) => entry.role == role and not is_open)
    found.map(((entry, _)) => "2027-03-{entry.day.zero_pad(2)}") else ""
  })

  "dividend,,,{cells.join(",")}"
}

// The same rows as plain text and as HTML, with each kind of cell.
fn table_notices(rows: [List<Text>], gaps: [Str]) -> List<Text> {
  plain = gaps.map(gap => "Subject: Dividend\n\n" + rows.map(row => row.join(gap)).join("\n"))
  cells: List<Text> = ["<td>#</td>", "<td><p>#</p></td>", "\n <td>\n  <div>#</div>\n </td>"]
  plain + cells.map(cell => {
    lines = rows.map(row => "<tr>{row.map(text => cell.replace("#", text)).join("")}</tr>\n")
    html_notice("Dividend", "<table>{lines.join("")}</table>")
  })
}

test "a timetable's dates don't shift to other roles" {
  expect outcome(
    "Dividend timetable",
    "4 March 2027 - Ex-dividend\n5 March 2027 - Record date\n19 March 2027 - Payment date",
  ) == "dividend,,,,2027-03-05,2027-03-04,2027-03-19"

  doubt = "the record date 'feb 15, 2027' {other_role}"
  expect outcome(
    "Dividend timetable",
    "Announced      Record Date    Payment Date\nFeb 15, 2027   Mar 5, 2027    To be confirmed",
  ) == doubt

  page = "<table>\n"
    + "<tr><td><p>Announced</p></td><td><p>Record Date</p></td><td><p>Payment Date</p></td></tr>\n"
    + "<tr><td><p>Feb 15, 2027</p></td><td><p>Mar 5, 2027</p></td><td><p>To be confirmed</p></td>"
    + "</tr>\n</table>"
  check(html_notice("Cash dividend", page), doubt, Finder.new())

  expect outcome("Cash dividend", "Record date: March 5, 2027\nPayment date: To be confirmed")
    == "dividend,,,,2027-03-05,,"
}

test "each date of a timetable has its own line's role" (entries: Entries) {
  finder = Finder.new()
  rows: List<List<Text>> =
    entries.map(((entry, is_open)) => { List.filled(1, date_cell(entry, is_open)) + [entry.label] })

  for notice in table_notices(rows, [" - ", ": ", " | ", "\t", " ..... "]) {
    check(notice, row_for(entries), finder)
  }
}

test "a timetable may be on one line, or have weekdays and bullets" {
  body = each(
    "4 March 2027 - Ex-dividend; 5 March 2027 - Record date; 19 March 2027 - Payable.",
    "March 4, 2027 (ex-dividend), March 5, 2027 (record date), March 19, 2027 (payable)",
    "* Thu 4 March 2027 - Ex-dividend\n* Fri 5 March 2027 - Record date\n* 19 March 2027 - Paid",
    "4 March 2027, Ex-dividend\n5 March 2027, Record date\n19 March 2027, Payment date",
    "4 March 2027 8:00 am - Goes ex\n5 March 2027 (Friday) - Record\n19 March 2027 - Payment.",
    "4 March 2027 - Ex-dividend\n\n5 March 2027 - Record date\n\n19 March 2027 - Payment date",
  )
  expect outcome("Dividend", body) == "dividend,,,,2027-03-05,2027-03-04,2027-03-19"
}

test "a line of a timetable that can't be read gives its role to no other line" {
  line = each("Last day before ex-dividend", "Ex-dividend trading", "Quoted ex-dividend")
  expect outcome("Dividend", "3 March 2027 - {line}\n5 March 2027 - Record date")
    == "the ex date '3 march 2027' {other_role}"
}

test "dates that may be above their labels go to review" {
  label = each("Ex-dividend", "Ex-dividend date")
  expect outcome("Dividend", "4 March 2027\n{label}\n5 March 2027\nRecord date")
    == "two ex dates: 2027-03-05 and 2027-03-04"
}

test "under column headings, a date has its own column's role or goes to review" (
  entries: Entries,
) {
  finder = Finder.new()
  for other in ["Announced", "Approved"] {
    headings: List<Text> =
      List.filled(1, copy other) + entries.map(((entry, _)) => copy entry.label)
    values = List.filled(1, date_cell(:announced, false))
      + entries.map(((entry, is_open)) => date_cell(entry, is_open))
    for notice in table_notices([headings, values], ["   ", " | ", "\t", " "]) {
      found = outcome_of(notice, finder)
      cells = found.split(',').list()
      expected = row_for(entries).split(',').list()
      is_safe = not found.starts_with("dividend,")
        or [4, 5, 6].all(at => cells[at].is_empty() or cells[at] == expected[at])
      expect "{notice} => {if is_safe { "safe" } else { found }}" == "{notice} => safe"
    }
  }
}

test "an unknown first heading means review, whatever is in the last cell" {
  finder = Finder.new()
  headings: List<Text> = ["Announced", "Record Date", "Payment Date"]
  values: List<Text> = [
    "Feb 15, 2027",
    "Mar 5, 2027",
    each("Mar 19, 2027", "TBC", "-", "Later", ""),
  ]
  for notice in table_notices([headings, values], ["   ", " | ", " ", "\n", "\n\n"]) {
    expect outcome_of(notice, finder).ends_with(other_role)
  }
}

test "a table or a wrapped sentence that's plain keeps its dates" {
  finder = Finder.new()
  across: List<List<Text>> = [["Record Date", "Payment Date"], ["Mar 5, 2027", "Mar 19, 2027"]]
  down: List<List<Text>> = [["Record Date", "Mar 5, 2027"], ["Payable", "Mar 19, 2027"]]
  for notice in table_notices(each(across, down), ["   ", " | ", "\n"]) {
    check(notice, live_dividend, finder)
  }

  for body in [
    "Dividend Record Date   Payment Date\nMar 5, 2027   Mar 19, 2027",
    "Dividend declared\nRecord Date   Payment Date\nMar 5, 2027   Mar 19, 2027",
    "The dividend of\nFebruary 1, 2027, payable\nto holders of record on March 5, 2027.\n{both_dates}",
    "On February 1, 2027 the dividend is payable, we said.\n{both_dates}",
    "Record date\n5 March 2027 Payment date\n19 March 2027",
    "It's payable on\nMarch 19, 2027 (record date\nMarch 5, 2027).",
    "February 1, 2027 - Dividend payable\nMarch 19, 2027 to holders of record\nMarch 5, 2027.",
    "Feb 1, 2027 - Dividend payable March 19, 2027 - record date March 5, 2027",
  ] {
    check("Subject: Dividend\n\n{body}", live_dividend, finder)
  }

  cards =
    "<td><p>Record date</p><p>5 March 2027</p></td><td><p>Payable</p><p>19 March 2027</p></td>"
  check(html_notice("Dividend", "<tr>{cards}<td>In cash</td></tr>"), live_dividend, finder)
}

test "in each layout, another column's date isn't taken for the record date" {
  body = each(
    "Mailing      | Record date\nFeb 15, 2027 | TBD",
    "Announced\nRecord Date\nPayment Date\nFeb 15, 2027\nMar 5, 2027\nLater",
    "Approved       Record Date    Payment Date\nFeb 15, 2027   Mar 5, 2027    Later",
  )
  expect outcome("Dividend", body) == "the record date 'feb 15, 2027' {other_role}"
}
