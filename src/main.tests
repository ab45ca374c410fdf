// These tests run the real main on a simulated machine.
import csv
import server/scenarios { CommandResult, check_all_or_nothing, read_file, run_command, write_file }

const separator = "From agent@example.com Mon Feb  1 09:00:00 2027\n"

const row_header = "notice,message_id,from,subject,event,new_shares,old_shares,"
  + "announcement_date,record_date,ex_date,payment_date\n"

const review_header = "notice,message_id,from,subject,reason\n"
const command = "in.mbox --review review.csv"

fn message(subject: Str, body: Str) -> Text { "{separator}Subject: {subject}\n\n{body}\n\n" }

fn with_archive(archive: Str, scene: fn()) {
  scenarios.run(main, autostart: false, files: [("in.mbox", archive)], scene)
}

// Returns the rows under the header, without the columns that only identify a message.
fn results(sheet: Str) -> List<Text> {
  csv.rows(sheet, ',')[1..].map(row => "{row[0]},{row[4..].join(",")}")
}

const example: [u8] = embed "../examples/notices.mbox"

test "the example archive" with scenarios {
  with_archive(example.utf8_lossy(), () => {
    expect results(run_command(command).stdout) == [
      "1,dividend,,,2027-02-01,2027-03-05,2027-03-04,2027-03-19",
      "2,split,4,1,,2027-04-12,2027-04-19,2027-04-16",
      "3,reverse split,1,15,,2027-05-10,2027-05-11,",
      "4,merger,5,8,2027-01-28,2027-06-01,,2027-06-03",
      "5,spinoff,1,4,2027-02-01,2027-06-14,,2027-06-28",
      "6,rights issue,2,7,,2027-03-15,2027-03-18,",
    ]
    expect results(read_file("review.csv") else "")
      == ["7,two record dates: 2027-03-05 and 2027-03-08", "8,no event phrase was found"]
  })
}

const example_holdings: [u8] = embed "../examples/holdings.csv"

test "the example holdings give the worklist that README.md shows" with scenarios {
  with_archive(example.utf8_lossy(), () => {
    write_file("holdings.csv", example_holdings)
    lines = csv.rows(run_command(with_holdings).stdout, ',')[1..].map(line => line[..11].join(","))
    expect lines[..3].join("\n") == """
      US28617P1003,,review,,,,,,,,7
      US00462K1060,2027-03-04,ready,dividend,,,2027-03-05,2027-03-04,2027-03-19,,1
      US09771M2089,2027-04-12,ready,split,4,1,2027-04-12,2027-04-19,2027-04-16,1000,2
      """
    expect lines[3..].map(line => line.contains("unmatched")) == [true, true, true, true]
  })
}

test "each notice gets a row or goes to review" with scenarios {
  archive = message("Acme", "A 2-for-20 reverse stock split.")
    + message("Lunch", "Sandwiches.")
    + message("Globex dividend", "See our site.")
  with_archive(archive, () => {
    expect run_command(command) == CommandResult {
      stdout: "{row_header}1,,,Acme,reverse split,1,10,,,,\n3,,,Globex dividend,dividend,,,,,,\n",
      stderr: "3 notices: 2 classified, 1 for review\n",
    }

    expect read_file("review.csv") == "{review_header}2,,,Lunch,no event phrase was found\n"
  })
}

test "a notice whose dates disagree gets no row" with scenarios {
  dates = "Declared: 1 Feb 2027\nEx-date: 4 Mar 2027\nRecord date: 5 Mar 2027\nPayable: 20 Mar 2027"
  archive = message("Dividend", dates) + message("Dividend record date 8 Mar 2027", dates)
  with_archive(archive, () => {
    expect run_command(command).stdout
      == "{row_header}1,,,Dividend,dividend,,,2027-02-01,2027-03-05,2027-03-04,2027-03-20\n"
    expect read_file("review.csv")
      == review_header
        + "2,,,Dividend record date 8 Mar 2027,two record dates: 2027-03-08 and 2027-03-05\n"
  })
}

test "the analyst can say how to read 03/04/2027" with scenarios {
  with_archive(message("Dividend", "Pay date: 03/04/2027"), () => {
    expect run_command(command).stdout == row_header
    expect run_command("{command} --date-order month-first").stdout.ends_with(",2027-03-04\n")
    expect run_command("{command} --date-order day-first").stdout.ends_with(",2027-04-03\n")
  })
}

test "the order for dates holds for every date in digits but the year-first ones" with scenarios {
  archive = message("Acme cash dividend", "Record date: 03/04/2027\nPayment date: 05/06/2027")
    + message("Bolt cash dividend", "Record date: 25/03/2027")
    + message("Cole cash dividend", "Record date: 2027-03-04\nEx-date: 3/4/27")
  with_archive(archive, () => {
    expect results(run_command("{command} --date-order day-first").stdout) == [
      "1,dividend,,,,2027-04-03,,2027-06-05",
      "2,dividend,,,,2027-03-25,,",
      "3,dividend,,,,2027-03-04,2027-04-03,",
    ]
    expect results(run_command("{command} --date-order month-first").stdout)
      == ["1,dividend,,,,2027-03-04,,2027-05-06", "3,dividend,,,,2027-03-04,2027-03-04,"]
  })
}

test "both outputs can share a stream, with the review list first" with scenarios {
  archive = message("Dividend", "Record date: March 5, 2027\nThe record date is March 8, 2027.")
    + message("2-for-1 stock split", "See reverse side.")
    + message("Dividend", "Record date: February 30, 2027")
    + message("6-for-4 stock split", "Record date: March 5, 2027")
    + message("Dividend", "Record date: 03/04/2027")
    + message("Annual report", "Please find it on our site.")
  with_archive(archive, () => {
    result = run_command("in.mbox --review /dev/stdout")
    (reviews, some(rows)) = result.stdout.cut_text(row_header) else panic("the rows are missing")
    expect result.exit_code == 0 and reviews.starts_with(review_header)
    expect results(reviews) == [
      "1,two record dates: 2027-03-05 and 2027-03-08",
      "2,it mentions a split that may be a reverse split",
      "3,the record date 'february 30, 2027' isn't a real date",
      "5,the record date '03/04/2027' can be read in more than one order",
      "6,no event phrase was found",
    ]
    expect rows == "4,,,6-for-4 stock split,split,3,2,,2027-03-05,,\n"
  })
}

fn plain_and_html(plain: Str, page: Str) -> Text {
  message(
    "Cash dividend\nContent-Type: multipart/alternative; boundary=\"b\"",
    "--b\nContent-Type: text/plain\n\n{plain}\n--b\nContent-Type: text/html\n\n{page}\n--b--",
  )
}

test "encoded mail is decoded, and its plain and HTML versions have to agree" with scenarios {
  archive = message(
    "=?utf-8?Q?Soci=C3=A9t=C3=A9_Acme?=\nContent-Transfer-Encoding: quoted-printable",
    "A 2-for-30 reverse stock sp=\nlit.\nRecord date: March 5, 20=\n27",
  )
    + message(
      "=1+1 Bolt\nContent-Transfer-Encoding: base64",
      "QSA0JSBzdG9jayBkaXZpZGVuZC4KUmVjb3JkIGRhdGU6IE1hcmNoIDUsIDIwMjcK",
    )
    + plain_and_html("Record date: March 5, 2027", "<p>Record date: March 5, 2027</p>")
    + plain_and_html("Record date: March 5, 2027", "<p>Record date: March 8, 2027</p>")
  with_archive(archive, () => {
    expect csv.rows(run_command(command).stdout, ',')[1..].map(row => row.join(",")) == [
      "1,,,Société Acme,reverse split,1,15,,2027-03-05,,",
      "2,,,'=1+1 Bolt,dividend,1,25,,2027-03-05,,",
      "3,,,Cash dividend,dividend,,,,2027-03-05,,",
    ]
  })
}

test "an empty archive empties an earlier review list" with scenarios {
  with_archive("", () => {
    write_file("review.csv", "stale")
    expect run_command(command).stdout == row_header
    expect read_file("review.csv") == review_header
  })
}

const folder_data = "{separator}Subject: DON'T DELETE THIS MESSAGE -- FOLDER INTERNAL DATA\n"
  + "X-IMAP: 1 2\n\nInternal.\n\n"

test "a mail program's record of the folder isn't a notice" with scenarios {
  with_archive(folder_data + message("Merger", ""), () => {
    expect run_command(command).stderr == "1 notice: 1 classified, 0 for review\n"
  })
}

test "a subject can't run as a formula or control the terminal" with scenarios {
  with_archive(message("=?utf-8?Q?=3Dcmd()=0A=1B[2J?=", "merger"), () => {
    rows = run_command(command).stdout
    expect rows.contains("'=cmd() ") and not rows.contains("\u{1b}")
  })
}

test "the archive is never overwritten" with scenarios {
  archive = message("Merger", "")
  with_archive(archive, () => {
    expect run_command("in.mbox --review ./in.mbox") == CommandResult {
      exit_code: 2,
      stderr: "notice-terms: the review list would overwrite the archive\n",
    }

    expect read_file("in.mbox") == archive
  })
}

test "an archive that can't be read gives no output" with scenarios {
  with_archive("Subject: not an mbox file\n", () => {
    for archive in ["in.mbox", "missing.mbox"] {
      result = run_command("{archive} --review review.csv")
      expect result.exit_code == 2 and result.stdout == ""
      expect result.stderr.starts_with("notice-terms: can't read the archive: ")
      expect read_file("review.csv") is none
    }
  })
}

test "no rows are printed unless the review list was saved" with scenarios {
  with_archive(message("Merger", ""), () => {
    result = run_command("in.mbox --review missing/review.csv")
    expect result.exit_code == 3 and result.stdout == ""
    expect result.stderr.contains("notice-terms: can't save the review list: ")
  })
}

test "whatever fails, the review list is the old one or the new one" with scenarios {
  with_archive(message("Lunch", ""), () => {
    write_file("review.csv", "the last run's list")
    check_all_or_nothing(command)
  })
}

table Kind       | text: Str                                       | gets_row: Bool {
  plain          | "From a@b\nSubject: Merger\n\nHi\n\n"           | true
  no_blank_line  | "From a@b\nSubject: Merger\n\nHi\n"             | true
  cr_lf          | "From a@b\r\nSubject: Merger\r\n\r\nHi\r\n\r\n" | true
  quoted_from    | "From a@b\nSubject: Merger\n\n>From c@d\n\n"    | true
  marked_deleted | "From a@b\nX-Status: D\nSubject: Merger\n\n"    | true
  no_event       | "From a@b\nSubject: Lunch\n\n"                  | false
  damaged        | "From a@b\nSubject: Merger\nnot a field\n\n"    | false
  empty          | "From a@b\n"                                    | false
}

fn numbers(sheet: Str) -> List<Text> { csv.rows(sheet, ',')[1..].map(row => row[0]) }

test "every message is listed once and in order, whatever its form" (kinds: List<Kind>)
    with scenarios {
  var archive = "", rows = List<Text>(), reviews = List<Text>()
  for at, kind in kinds {
    archive.add(kind.text)
    if kind.gets_row { rows.push("{at + 1}") } else { reviews.push("{at + 1}") }
  }

  with_archive(archive, () => {
    expect numbers(run_command(command).stdout) == rows
    expect numbers(read_file("review.csv") else "") == reviews
  })
}

test "a notice isn't taken for the folder's record just because it has an X-IMAP field"
    with scenarios {
  with_archive("{separator}X-IMAP: 1 2\nSubject: Merger\n\n" + message("Dividend", ""), () => {
    expect results(run_command(command).stdout) == ["1,merger,,,,,,", "2,dividend,,,,,,"]
  })
}

test "only the first message can be the folder's record" with scenarios {
  with_archive(message("Merger", "") + folder_data, () => {
    expect run_command(command).stderr == "2 notices: 1 classified, 1 for review\n"
  })
}

fn with_length(body: Str) -> Text {
  "{separator}Subject: Stock split\nContent-Length: {body.size}\n\n{body}\n"
}

test "a Content-Length can't hide the next notice" with scenarios {
  hidden = "{separator}Subject: Update\n\nA 1-for-10 reverse split.\n"
  with_archive(with_length(each("Hi\n\n", "") + hidden) + message("Merger", ""), () => {
    expect results(run_command(command).stdout) == ["2,merger,,,,,,"]
    expect results(read_file("review.csv") else "")
      == ["1,the message is damaged: its Content-Length may take in the next message"]
  })
}

test "a Content-Length keeps a notice whole where a line looks like a separator" with scenarios {
  with_archive(with_length("Hi\n\nFrom 08:00 on 3 March 2027 it is a reverse split.\n"), () => {
    expect results(run_command(command).stdout) == ["1,reverse split,,,,,,"]
    expect read_file("review.csv") == review_header
  })
}

test "a wrong command line writes nothing" with scenarios {
  with_archive(message("Merger", ""), () => {
    result = run_command(each("in.mbox", "in.mbox --review review.csv --date-order year-first"))
    expect result.exit_code == 2 and result.stdout == ""
    expect read_file("review.csv") is none
  })
}

const cut_short = "the message is damaged: a line that begins with 'From ' may have cut it in two"

test "a notice that's cut in two by a line of its own gets no row" with scenarios {
  body = "Record date: 5 Mar 2027\n\nFrom 08:00 on 3 March 2027 it is a reverse split."
  with_archive(message("Stock split", body) + message("Merger", ""), () => {
    expect results(run_command(command).stdout) == ["3,merger,,,,,,"]
    expect results(read_file("review.csv") else "") == ["1,{cut_short}", "2,{cut_short}"]
  })
}

// Lines of a body that the archive's reader takes for the start of a message.
table FalseStart | text: Str {
  clock          | "From 08:00 on 3 March 2027"
  sentence       | "From 9:30 a.m. on March 3, 2027 the new terms apply."
  dash           | "From - to"
  address        | "From ir@acme.example"
  bare           | "From "
}

table Rest  | text: Str {
  sentence  | "\nit is a reverse split."
  paragraph | "\n\nA stock split. Record date: 8 Mar 2027"
  captions  | "\nRecord: 8 Mar 2027\nEvent: stock split\n\nAnother split."
}

test "whole notices get rows, and no piece of one does" (notices: List<List<(FalseStart, Rest)>>)
    with scenarios {
  var archive = "", rows = List<Text>(), pieces = 0
  for cuts in notices {
    more = cuts.map(((start, rest)) => "\n\n{start.text}{rest.text}").join("")
    archive.add(message("Stock split", "Record date: 5 Mar 2027{more}"))
    pieces += cuts.size + 1
    if cuts.is_empty() { rows.push("{pieces}") }
  }

  with_archive(archive, () => {
    expect numbers(run_command(command).stdout) == rows
    expect numbers(read_file("review.csv") else "").size == pieces - rows.size
  })
}

const with_holdings = "{command} --holdings holdings.csv"

const worklist_header = "isin,due,status,event,new_shares,old_shares,record_date,ex_date,"
  + "payment_date,entitlement,notices,subject\n"

const fund = "isin,ticker,shares\nUS00462K1060,NYSE:ACM,1001\nUS09771M2089,NASDAQ:BLT,25000\n"
  + "CA19325R1082,TSX:COL,700\nGB00B4X7QT25,,12345\n"

// The lines are given without the quotes that go around each cell. Whatever the worklist says, the
// review list and the summary are those of a run without holdings.
fn check_worklist(held: Str, messages: [Text], lines: [Str]) {
  with_archive(messages.join(""), () => {
    summary = run_command(command).stderr
    reviews = read_file("review.csv")
    write_file("review.csv", "stale")
    write_file("holdings.csv", held)
    quoted = lines.map(line => "\"{line.replace(",", "\",\"")}\"\n").join("")
    expect run_command(with_holdings)
      == CommandResult { stdout: worklist_header + quoted, stderr: summary }
    expect read_file("review.csv") == reviews and read_file("holdings.csv") == held
  })
}

test "agents' notices are put together, with an entitlement" with scenarios {
  messages = [
    message(
      "Acme announces stock split",
      "Acme Corp. (NYSE: ACM) declared a three-for-two stock split, payable on March 19, "
        + "2027 to holders of record on March 5, 2027.",
    ),
    message(
      "Dane cash dividend",
      "Dane (NYSE: DAN) declared a cash dividend.\nRecord date: February 10, 2027",
    ),
    message(
      "Custody notice",
      "Stock split\nISIN: US00462K1060\nAnnouncement date: February 1, 2027\nRecord date: "
        + "March 5, 2027\nEx-date: March 22, 2027",
    ),
    message(
      "Gale rights issue",
      "2 for 7 rights issue\nISIN GB00B4X7QT25\nRecord date: 1 March 2027",
    ),
    message(
      "Agent notice",
      "CUSIP 00462K106\n6-for-4 stock split\nAnnouncement date: February 2, 2027",
    ),
    message(
      "Acme cash dividend",
      "Acme (NYSE: ACM) declared a cash dividend of $0.10.\nRecord date: April 1, 2027\n"
        + "Pay date: April 15, 2027",
    ),
  ]
  check_worklist("\u{feff}" + fund.replace("\n", "\r\n"), messages, [
    "GB00B4X7QT25,2027-03-01,ready,rights issue,2,7,2027-03-01,,,3527,4,Gale rights issue",
    "US00462K1060,2027-03-05,ready,split,3,2,2027-03-05,2027-03-22,2027-03-19,1501,1 3 "
      + "5,Acme announces stock split",
    "US00462K1060,2027-04-01,ready,dividend,,,2027-04-01,,2027-04-15,,6,Acme cash dividend",
    ",2027-02-10,unmatched,dividend,,,2027-02-10,,,,2,Dane cash dividend",
  ])
}

test "notices that differ are a conflict" with scenarios {
  messages = [
    message(
      "Acme cash dividend",
      "ISIN: US00462K1060\nRecord date: March 8, 2027\nPay date: March 19, 2027",
    ),
    message(
      "AMENDED: Acme cash dividend",
      "ISIN: US00462K1060\nRecord date: March 5, 2027\nPay date: March 19, 2027",
    ),
    message("Bolt stock split", "ISIN: US09771M2089\nRecord date: March 10, 2027"),
    message(
      "Bolt reverse split",
      "ISIN: US09771M2089\n1-for-10 reverse split\nRecord date: March 10, 2027",
    ),
    message("Cole spin-off", "ISIN: CA19325R1082\nRecord date: April 20, 2027"),
    message("Cole spin-off update", "ISIN: CA19325R1082\nPay date: April 2, 2027"),
    message("Gale 2 for 7 rights issue", "ISIN: GB00B4X7QT25"),
    message("Gale 2 for 9 rights issue", "ISIN: GB00B4X7QT25"),
  ]
  check_worklist(fund, messages, [
    "GB00B4X7QT25,,conflict,rights issue,,,,,,,7 8,Gale 2 for 7 rights issue",
    "US00462K1060,2027-03-05,conflict,dividend,,,,,,,1 2,Acme cash dividend",
    "US09771M2089,2027-03-10,conflict,reverse split,,,,,,,3 4,Bolt stock split",
    "CA19325R1082,2027-04-02,conflict,spinoff,,,,,,,5 6,Cole spin-off",
  ])
}

test "a notice in the review list holds up its holding" with scenarios {
  messages = [
    message("CANCELLED: Acme stock split", "ISIN: US00462K1060"),
    message("Acme 2-for-1 stock split", "ISIN: US00462K1060\nRecord date: March 5, 2027"),
    message("Bolt 5% stock dividend", "ISIN: US09771M2089\nRecord date: March 1, 2027"),
    separator
      + "Subject: Bolt letter\nContent-Type: multipart/mixed; boundary=\"b\"\n\n--b\n"
      + "Content-Type: text/plain\n\nPlease see the attached letter on CUSIP 09771M208.\n--b\n"
      + "Content-Type: application/pdf\nContent-Transfer-Encoding: base64\n\nJVBERi0xLjQK\n"
      + "--b--\n\n",
    message("Cole 5% stock dividend", "ISIN: CA19325R1082\nRecord date: March 5, 2027"),
    message("Gale annual report GB00B4X7QT25", "Our annual report is now available."),
    message("Office hours", "We are closed on Friday."),
    message(
      "Acme reminder",
      "Acme (NYSE: ACM) stock split\nRecord date: March 5, 2027\nRecord date: March 8, 2027",
    ),
  ]
  check_worklist(fund, messages, [
    "GB00B4X7QT25,,review,,,,,,,,6,Gale annual report GB00B4X7QT25",
    "US00462K1060,,review,,,,,,,,1 8,CANCELLED: Acme stock split",
    "US09771M2089,,review,,,,,,,,4,Bolt letter",
    "US09771M2089,2027-03-01,check,dividend,1,20,2027-03-01,,,,3,Bolt 5% stock dividend",
    "CA19325R1082,2027-03-05,ready,dividend,1,20,2027-03-05,,,35,5,Cole 5% stock dividend",
    "US00462K1060,2027-03-05,check,split,2,1,2027-03-05,,,,2,Acme 2-for-1 stock split",
  ])
}

test "one dividend's ex date and another's record date make them one action" with scenarios {
  messages = [
    message("Acme 5% stock dividend", "ISIN: US00462K1060\nRecord date: March 5, 2027"),
    message(
      "Acme 5% stock dividend, exchange notice",
      "ISIN: US00462K1060\nEx-date: March 4, 2027",
    ),
    message("Bolt cash dividend", "ISIN: US09771M2089\nEx-date: April 21, 2027"),
    message("Bolt cash dividend", "ISIN: US09771M2089\nRecord date: April 1, 2027"),
    message("Cole cash dividend", "ISIN: CA19325R1082\nRecord date: May 3, 2027"),
    message("Cole cash dividend", "ISIN: CA19325R1082\nEx-date: May 24, 2027"),
  ]
  check_worklist(fund, messages, [
    "US00462K1060,2027-03-04,ready,dividend,1,20,2027-03-05,2027-03-04,,50,1 2,Acme 5% stock "
      + "dividend",
    "US09771M2089,2027-04-01,ready,dividend,,,2027-04-01,2027-04-21,,,3 4,Bolt cash dividend",
    "CA19325R1082,2027-05-03,ready,dividend,,,2027-05-03,,,,5,Cole cash dividend",
    "CA19325R1082,2027-05-24,ready,dividend,,,,2027-05-24,,,6,Cole cash dividend",
  ])
}

test "dividends go together only by close dates" with scenarios {
  messages = [
    message(
      "Acme March dividend",
      "ISIN: US00462K1060\nRecord date: March 5, 2027\nPay date: April 9, 2027",
    ),
    message(
      "Acme later dividend",
      "ISIN: US00462K1060\nRecord date: March 26, 2027\nPay date: April 30, 2027",
    ),
    message("Acme dividend reminder", "ISIN: US00462K1060"),
    message("Bolt dividend", "ISIN: US09771M2089\nRecord date: March 5, 2027"),
    message("Bolt dividend update", "ISIN: US09771M2089\nRecord date: March 25, 2027"),
    message("Cole dividend record", "ISIN: CA19325R1082\nRecord date: May 3, 2027"),
    message("Cole dividend payment", "ISIN: CA19325R1082\nPay date: June 30, 2027"),
    message(
      "Cole dividend",
      "ISIN: CA19325R1082\nRecord date: May 3, 2027\nPay date: June 30, 2027",
    ),
  ]
  check_worklist(fund, messages, [
    "US00462K1060,,check,dividend,,,,,,,3,Acme dividend reminder",
    "US00462K1060,2027-03-05,ready,dividend,,,2027-03-05,,2027-04-09,,1,Acme March dividend",
    "US09771M2089,2027-03-05,conflict,dividend,,,,,,,4 5,Bolt dividend",
    "US00462K1060,2027-03-26,ready,dividend,,,2027-03-26,,2027-04-30,,2,Acme later dividend",
    "CA19325R1082,2027-05-03,ready,dividend,,,2027-05-03,,2027-06-30,,6 7 8,Cole dividend "
      + "record",
  ])
}

test "only whole names count, and a merger has no entitlement" with scenarios {
  messages = [
    message("Acmeline 2-for-1 stock split", "Acmeline (NYSE: ACME)\nRecord date: March 5, 2027"),
    message("Class B 2-for-1 stock split", "Class B (NYSE: ACM.B)"),
    message(
      "Acme 3-for-1 stock split",
      "The shares are listed as nyse : acm.\n\nRecord date: March 12, 2027",
    ),
    message("Hay cash dividend", "Reference 00B4X7QT2, order XUS00462K1060"),
    message(
      "Bolt and Cole merger",
      "Bolt (Nasdaq: BLT) will buy Cole (TSX:COL). Holders will receive 0.75 shares of "
        + "Bolt for each share.\nRecord date: May 3, 2027",
    ),
    message(
      "Gale merger",
      "ISIN: GB00B4X7QT25\nEach share will be converted into 1.25 shares of Ivy.\nRecord "
        + "date: April 1, 2027",
    ),
  ]
  check_worklist(fund, messages, [
    "US00462K1060,2027-03-12,ready,split,3,1,2027-03-12,,,3003,3,Acme 3-for-1 stock split",
    "GB00B4X7QT25,2027-04-01,ready,merger,5,4,2027-04-01,,,,6,Gale merger",
    "CA19325R1082,2027-05-03,check,merger,3,4,2027-05-03,,,,5,Bolt and Cole merger",
    "US09771M2089,2027-05-03,check,merger,3,4,2027-05-03,,,,5,Bolt and Cole merger",
    ",2027-03-05,unmatched,split,2,1,2027-03-05,,,,1,Acmeline 2-for-1 stock split",
    ",,unmatched,split,2,1,,,,,2,Class B 2-for-1 stock split",
    ",,unmatched,dividend,,,,,,,4,Hay cash dividend",
  ])
}

test "an effective date can be the due date" with scenarios {
  held = "isin,ticker,shares\nUS00462K1060,NYSE:ACM,19\nUS09771M2089,NASDAQ:BLT,999999999999\n"
    + "CA19325R1082,TSX:COL,700\nGB00B4X7QT25,,12345\nUS28617P1003,NYSE:ELM,50\n"
  messages = [
    message(
      "Acme reverse split",
      "Acme (NYSE: ACM) will effect a 1-for-20 reverse split. It will become effective at "
        + "12:01 a.m. on March 8, 2027.",
    ),
    message(
      "Bolt 7-for-3 stock split",
      "ISIN: US09771M2089\nEffective date: March 22, 2027\nRecord date: March 5, 2027",
    ),
    message("Cole merger", "ISIN: CA19325R1082\nThe merger is effective as of April 6, 2027."),
    message("Cole merger update", "ISIN: CA19325R1082\nEffective date: 2 April 2027"),
    message("Gale merger", "ISIN: GB00B4X7QT25\nEffective date: February 30, 2027"),
    message(
      "Elm reverse split",
      "ISIN: US28617P1003\n1-for-4 reverse split, effective March 1, 2027.\n\nEx-date: "
        + "March 2, 2027",
    ),
  ]
  check_worklist(held, messages, [
    "GB00B4X7QT25,,check,merger,,,,,,,5,Gale merger",
    "US28617P1003,2027-03-01,ready,reverse split,1,4,,2027-03-02,,12,6,Elm reverse split",
    "US09771M2089,2027-03-05,ready,split,7,3,2027-03-05,,,2333333333331,2,Bolt 7-for-3 "
      + "stock split",
    "US00462K1060,2027-03-08,ready,reverse split,1,20,,,,0,1,Acme reverse split",
    "CA19325R1082,2027-04-02,ready,merger,,,,,,,3 4,Cole merger",
  ])
}

test "a time of day hides no date, and makes no ratio" with scenarios {
  messages = [
    message(
      "Acme (NYSE: ACM)",
      "A 1-for-10 reverse split, effective at noon on March 8, 2027.\nPayment date: March 19, 2027",
    ),
    message(
      "Bolt (Nasdaq: BOLT)",
      "A 5% stock dividend to holders of record at 5:00 p.m. EST on March 5, 2027.",
    ),
    message("Cole (TSX: COL)", "A stock split at 17:30 CET.\nRecord date: March 12, 2027"),
  ]
  held = "isin,ticker,shares\nUS00462K1060,NYSE:ACM,1009\nUS09771M2089,NASDAQ:BOLT,250\n"
    + "CA19325R1082,TSX:COL,700\n"
  check_worklist(held, messages, [
    "US09771M2089,2027-03-05,ready,dividend,1,20,2027-03-05,,,12,2,Bolt (Nasdaq: BOLT)",
    "US00462K1060,2027-03-08,ready,reverse split,1,10,,,2027-03-19,100,1,Acme (NYSE: ACM)",
    "CA19325R1082,2027-03-12,ready,split,,,2027-03-12,,,,3,Cole (TSX: COL)",
  ])
}

test "a worklist's subject can't break its cell or run as a formula" with scenarios {
  with_archive(message("=?utf-8?Q?=3Dcmd(\"a\",=0A=1B?=", "merger"), () => {
    write_file("holdings.csv", fund)
    [_, line] = csv.rows(run_command(with_holdings).stdout, ',') else panic("one notice")
    expect line[10..] == ["1", "'=cmd(\"a\", \u{fffd}"]
  })
}

test "a bad holdings file gives its line's number, and nothing is written" with scenarios {
  with_archive(message("Merger", ""), () => {
    missing = run_command(with_holdings)
    expect missing.exit_code == 2 and missing.stdout == ""
    expect missing.stderr.starts_with("notice-terms: can't read the holdings: ")

    write_file("holdings.csv", fund.replace("US09771M2089", "US09771M2080"))
    expect run_command(with_holdings) == CommandResult {
      exit_code: 2,
      stderr: "notice-terms: line 3 of the holdings: the ISIN's check digit is wrong\n",
    }

    expect read_file("review.csv") is none
  })
}

test "the holdings are never overwritten" with scenarios {
  with_archive(message("Merger", ""), () => {
    write_file("holdings.csv", fund)
    expect run_command("in.mbox --review ./holdings.csv --holdings holdings.csv") == CommandResult {
      exit_code: 2,
      stderr: "notice-terms: the review list would overwrite the holdings\n",
    }

    expect read_file("holdings.csv") == fund
  })
}

const declared = "Acme declared a cash dividend of $0.24 per share, payable on March 19, 2027\n"
  + "to shareholders of record on March 5, 2027."

const formed = "Acme was formed by a merger."
const two_events = "it mentions both a dividend and a merger"

fn check_results(messages: [Text], rows: List<Text>, reviews: List<Text>) {
  with_archive(messages.join(""), () => {
    expect results(run_command(command).stdout) == rows
    expect results(read_file("review.csv") else "") == reviews
  })
}

test "a press release's boilerplate is passed over" with scenarios {
  messages = [
    message(
      "Acme dividend",
      "{declared}\n\nAbout Acme\nAcme was formed by a merger of two makers of valves.\n\n"
        + "Forward-Looking Statements\nRisks include our ability to complete any spin-off\n"
        + "or rights offering.",
    ),
    message(
      "Bolt stock split",
      "Bolt declared a 3-for-2 stock split.\nRecord date: April 12, 2027\n\n"
        + "About Bolt Industries, Inc.\n\nBolt has paid a quarterly cash dividend for forty years.",
    ),
    message(
      "Cole merger",
      "Cole holders will receive 0.25 shares of Dane for each Cole share in the merger.\n\n"
        + "Cautionary Note Regarding Forward-Looking Statements\n\n"
        + "Risks include our ability to pay a cash dividend.",
    ),
  ]
  check_results(
    messages,
    [
      "1,dividend,,,,2027-03-05,,2027-03-19",
      "2,split,3,2,,2027-04-12,,",
      "3,merger,1,4,,,,",
    ],
    [],
  )
}

test "each kind of heading begins boilerplate, in plain text and in HTML" with scenarios {
  messages = [
    message("Colon", "{declared}\n\nForward-looking statements: risks include any merger."),
    message("Capitals", "{declared}\n\nABOUT ACME\n{formed}"),
    message("Five words", "{declared}\n\nAbout Acme Valve and Pump Company:\n\n{formed}"),
    message("Safe harbor", "{declared}\n\nSafe Harbor Statement\nRisks include any merger."),
    message(
      "Web page\nContent-Type: text/html; charset=utf-8",
      "<p>{declared}</p><h3>About Acme</h3><p>{formed}</p><p>Ex-date: March 4, 2027</p>",
    ),
  ]
  check_results(
    messages,
    [
      "1,dividend,,,,2027-03-05,,2027-03-19",
      "2,dividend,,,,2027-03-05,,2027-03-19",
      "3,dividend,,,,2027-03-05,,2027-03-19",
      "4,dividend,,,,2027-03-05,,2027-03-19",
      "5,dividend,,,,2027-03-05,2027-03-04,2027-03-19",
    ],
    [],
  )
}

test "what only looks like a heading is read" with scenarios {
  messages = [
    message("The", "{declared}\n\nAbout The Plan\n{formed}"),
    message("Small letter", "{declared}\n\nAbout our history\n{formed}"),
    message("Six words", "{declared}\n\nAbout Acme Valve and Pump Company Limited\n{formed}"),
    message("Inside a paragraph", "{declared}\nAbout Acme\n{formed}"),
    message(
      "Event in the heading",
      "Acme has news.\n\nAbout Acme Stock Split\nThe terms are 3-for-2. Record date: April 12, 2027",
    ),
    message("About Acme: cash dividend", "Record date: March 5, 2027"),
  ]
  check_results(
    messages,
    ["5,split,3,2,,2027-04-12,,", "6,dividend,,,,2027-03-05,,"],
    ["1,{two_events}", "2,{two_events}", "3,{two_events}", "4,{two_events}"],
  )
}

test "a row comes from the paragraphs before and after boilerplate" with scenarios {
  messages = [
    message(
      "Later date",
      "Acme declared a cash dividend.\n\nAbout Acme\n{formed}\n\nRecord date: March 5, 2027",
    ),
    message(
      "Later event",
      "{declared}\n\nAbout Acme\nAcme makes valves.\n\nAcme also announced a rights offering.",
    ),
    message("Acme results", "Revenue rose 8%.\n\nAbout Acme\nAcme pays a quarterly dividend."),
    message(
      "Cole merger",
      "Cole agreed to a merger with Dane.\n\n"
        + "About Cole\nCole had a 2-for-1 stock split some years ago.",
    ),
    message(
      "Acme dividend",
      "{declared}\n\nAbout Acme\nAcme is moving to Ohio, as announced on May 3, 2026.",
    ),
  ]
  check_results(
    messages,
    ["1,dividend,,,,2027-03-05,,", "4,merger,,,,,,", "5,dividend,,,,2027-03-05,,2027-03-19"],
    ["2,it mentions both a dividend and a rights issue", "3,no event phrase was found"],
  )
}

test "boilerplate names a holding, but gives no due date" with scenarios {
  messages = [
    message(
      "Acme 5% stock dividend",
      "Record date: March 5, 2027\n\n"
        + "About Acme\nAcme (NYSE: ACM) was formed by a merger, effective January 4, 2021.",
    ),
    message(
      "Bolt results",
      "Revenue rose 8%.\n\nAbout Bolt\nBolt (Nasdaq: BOLT) pays a quarterly dividend.",
    ),
  ]
  check_worklist(fund.replace("BLT", "BOLT"), messages, [
    "US09771M2089,,review,,,,,,,,2,Bolt results",
    "US00462K1060,2027-03-05,ready,dividend,1,20,2027-03-05,,,50,1,Acme 5% stock dividend",
  ])
}
