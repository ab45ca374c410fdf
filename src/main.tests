// These tests run the real main on a simulated machine.
import csv
import server/scenarios { CommandResult, check_all_or_nothing, read_file, run_command, write_file }

const separator = "From agent@example.com Mon Feb  1 09:00:00 2027\n"

const row_header = "notice,message_id,from,subject,event,new_shares,old_shares,"
  + "announcement_date,record_date,ex_date,payment_date\n"

const review_header = "notice,message_id,from,subject,reason\n"
const command = "in.mbox --review review.csv"

fn message(subject: Str, body: Str) -> Text { "{separator}Subject: {subject}\n\n{body}\n\n" }

fn with_archive(archive: Str, scene: fn()) {
  scenarios.run(main, autostart: false, files: [("in.mbox", archive)], scene)
}

// Returns the rows under the header, without the columns that only identify a message.
fn results(sheet: Str) -> List<Text> {
  csv.rows(sheet, ',')[1..].map(row => "{row[0]},{row[4..].join(",")}")
}

const example: [u8] = embed "../examples/notices.mbox"

test "the example archive" with scenarios {
  with_archive(example.utf8_lossy(), () => {
    expect results(run_command(command).stdout) == [
      "1,dividend,,,2027-02-01,2027-03-05,2027-03-04,2027-03-19",
      "2,split,4,1,,2027-04-12,2027-04-19,2027-04-16",
      "3,reverse split,1,15,,2027-05-10,2027-05-11,",
      "4,merger,5,8,2027-01-28,2027-06-01,,2027-06-03",
      "5,spinoff,1,4,2027-02-01,2027-06-14,,2027-06-28",
      "6,rights issue,2,7,,2027-03-15,2027-03-18,",
    ]
    expect results(read_file("review.csv") else "")
      == ["7,two record dates: 2027-03-05 and 2027-03-08", "8,no event phrase was found"]
  })
}

test "each notice gets a row or goes to review" with scenarios {
  archive = message("Acme", "A 2-for-20 reverse stock split.")
    + message("Lunch", "Sandwiches.")
    + message("Globex dividend", "See our site.")
  with_archive(archive, () => {
    expect run_command(command) == CommandResult {
      stdout: "{row_header}1,,,Acme,reverse split,1,10,,,,\n3,,,Globex dividend,dividend,,,,,,\n",
      stderr: "3 notices: 2 classified, 1 for review\n",
    }

    expect read_file("review.csv") == "{review_header}2,,,Lunch,no event phrase was found\n"
  })
}

test "a notice whose dates disagree gets no row" with scenarios {
  dates = "Declared: 1 Feb 2027\nEx-date: 4 Mar 2027\nRecord date: 5 Mar 2027\nPayable: 20 Mar 2027"
  archive = message("Dividend", dates) + message("Dividend record date 8 Mar 2027", dates)
  with_archive(archive, () => {
    expect run_command(command).stdout
      == "{row_header}1,,,Dividend,dividend,,,2027-02-01,2027-03-05,2027-03-04,2027-03-20\n"
    expect read_file("review.csv")
      == review_header
        + "2,,,Dividend record date 8 Mar 2027,two record dates: 2027-03-08 and 2027-03-05\n"
  })
}

test "the analyst can say how to read 03/04/2027" with scenarios {
  with_archive(message("Dividend", "Pay date: 03/04/2027"), () => {
    expect run_command(command).stdout == row_header
    expect run_command("{command} --date-order month-first").stdout.ends_with(",2027-03-04\n")
    expect run_command("{command} --date-order day-first").stdout.ends_with(",2027-04-03\n")
  })
}

test "an empty archive empties an earlier review list" with scenarios {
  with_archive("", () => {
    write_file("review.csv", "stale")
    expect run_command(command).stdout == row_header
    expect read_file("review.csv") == review_header
  })
}

const folder_data = "{separator}Subject: DON'T DELETE THIS MESSAGE -- FOLDER INTERNAL DATA\n"
  + "X-IMAP: 1 2\n\nInternal.\n\n"

test "a mail program's record of the folder isn't a notice" with scenarios {
  with_archive(folder_data + message("Merger", ""), () => {
    expect run_command(command).stderr == "1 notice: 1 classified, 0 for review\n"
  })
}

test "a subject can't run as a formula or control the terminal" with scenarios {
  with_archive(message("=?utf-8?Q?=3Dcmd()=0A=1B[2J?=", "merger"), () => {
    rows = run_command(command).stdout
    expect rows.contains("'=cmd() ") and not rows.contains("\u{1b}")
  })
}

test "the archive is never overwritten" with scenarios {
  archive = message("Merger", "")
  with_archive(archive, () => {
    expect run_command("in.mbox --review ./in.mbox") == CommandResult {
      exit_code: 2,
      stderr: "notice-terms: the review list would overwrite the archive\n",
    }

    expect read_file("in.mbox") == archive
  })
}

test "an archive that can't be read gives no output" with scenarios {
  with_archive("Subject: not an mbox file\n", () => {
    for archive in ["in.mbox", "missing.mbox"] {
      result = run_command("{archive} --review review.csv")
      expect result.exit_code == 2 and result.stdout == ""
      expect result.stderr.starts_with("notice-terms: can't read the archive: ")
      expect read_file("review.csv") is none
    }
  })
}

test "no rows are printed unless the review list was saved" with scenarios {
  with_archive(message("Merger", ""), () => {
    result = run_command("in.mbox --review missing/review.csv")
    expect result.exit_code == 3 and result.stdout == ""
  })
}

test "whatever fails, the review list is the old one or the new one" with scenarios {
  with_archive(message("Lunch", ""), () => {
    write_file("review.csv", "the last run's list")
    check_all_or_nothing(command)
  })
}

table Kind       | text: Str                                       | gets_row: Bool {
  plain          | "From a@b\nSubject: Merger\n\nHi\n\n"           | true
  no_blank_line  | "From a@b\nSubject: Merger\n\nHi\n"             | true
  cr_lf          | "From a@b\r\nSubject: Merger\r\n\r\nHi\r\n\r\n" | true
  quoted_from    | "From a@b\nSubject: Merger\n\n>From c@d\n\n"    | true
  marked_deleted | "From a@b\nX-Status: D\nSubject: Merger\n\n"    | true
  no_event       | "From a@b\nSubject: Lunch\n\n"                  | false
  damaged        | "From a@b\nSubject: Merger\nnot a field\n\n"    | false
  empty          | "From a@b\n"                                    | false
}

fn numbers(sheet: Str) -> List<Text> { csv.rows(sheet, ',')[1..].map(row => row[0]) }

test "every message is listed once and in order, whatever its form" (kinds: List<Kind>)
    with scenarios {
  var archive = "", rows = List<Text>(), reviews = List<Text>()
  for at, kind in kinds {
    archive.add(kind.text)
    if kind.gets_row { rows.push("{at + 1}") } else { reviews.push("{at + 1}") }
  }

  with_archive(archive, () => {
    expect numbers(run_command(command).stdout) == rows
    expect numbers(read_file("review.csv") else "") == reviews
  })
}

test "a notice isn't taken for the folder's record just because it has an X-IMAP field"
    with scenarios {
  with_archive("{separator}X-IMAP: 1 2\nSubject: Merger\n\n" + message("Dividend", ""), () => {
    expect results(run_command(command).stdout) == ["1,merger,,,,,,", "2,dividend,,,,,,"]
  })
}

test "only the first message can be the folder's record" with scenarios {
  with_archive(message("Merger", "") + folder_data, () => {
    expect run_command(command).stderr == "2 notices: 1 classified, 1 for review\n"
  })
}

fn with_length(body: Str) -> Text {
  "{separator}Subject: Stock split\nContent-Length: {body.size}\n\n{body}\n"
}

test "a Content-Length can't hide the next notice" with scenarios {
  hidden = "{separator}Subject: Update\n\nA 1-for-10 reverse split.\n"
  with_archive(with_length(each("Hi\n\n", "") + hidden) + message("Merger", ""), () => {
    expect results(run_command(command).stdout) == ["2,merger,,,,,,"]
    expect results(read_file("review.csv") else "")
      == ["1,the message is damaged: its Content-Length may take in the next message"]
  })
}

test "a Content-Length keeps a notice whole where a line looks like a separator" with scenarios {
  with_archive(with_length("Hi\n\nFrom 08:00 on 3 March 2027 it is a reverse split.\n"), () => {
    expect results(run_command(command).stdout) == ["1,reverse split,,,,,,"]
    expect read_file("review.csv") == review_header
  })
}

test "a wrong command line writes nothing" with scenarios {
  with_archive(message("Merger", ""), () => {
    result = run_command(each("in.mbox", "in.mbox --review review.csv --date-order year-first"))
    expect result.exit_code == 2 and result.stdout == ""
    expect read_file("review.csv") is none
  })
}

const cut_short = "the message is damaged: a line that begins with 'From ' may have cut it in two"

test "a notice that's cut in two by a line of its own gets no row" with scenarios {
  body = "Record date: 5 Mar 2027\n\nFrom 08:00 on 3 March 2027 it is a reverse split."
  with_archive(message("Stock split", body) + message("Merger", ""), () => {
    expect results(run_command(command).stdout) == ["3,merger,,,,,,"]
    expect results(read_file("review.csv") else "") == ["1,{cut_short}", "2,{cut_short}"]
  })
}

// Lines of a body that the archive's reader takes for the start of a message.
table FalseStart | text: Str {
  clock          | "From 08:00 on 3 March 2027"
  sentence       | "From 9:30 a.m. on March 3, 2027 the new terms apply."
  dash           | "From - to"
  address        | "From ir@acme.example"
  bare           | "From "
}

table Rest  | text: Str {
  sentence  | "\nit is a reverse split."
  paragraph | "\n\nA stock split. Record date: 8 Mar 2027"
  captions  | "\nRecord: 8 Mar 2027\nEvent: stock split\n\nAnother split."
}

test "whole notices get rows, and no piece of one does" (notices: List<List<(FalseStart, Rest)>>)
    with scenarios {
  var archive = "", rows = List<Text>(), pieces = 0
  for cuts in notices {
    more = cuts.map(((start, rest)) => "\n\n{start.text}{rest.text}").join("")
    archive.add(message("Stock split", "Record date: 5 Mar 2027{more}"))
    pieces += cuts.size + 1
    if cuts.is_empty() { rows.push("{pieces}") }
  }

  with_archive(archive, () => {
    expect numbers(run_command(command).stdout) == rows
    expect numbers(read_file("review.csv") else "").size == pieces - rows.size
  })
}
