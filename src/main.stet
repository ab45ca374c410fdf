// The command: reads the archive, saves the review list and prints the rows or the worklist.
import cli
import io
import system
import extra/mbox
import ./dates { DateOrder }
import ./holdings { Holdings }
import ./mail
import ./overlaps { Overlap }
import ./phrases { Finder }
import ./report { Added, Report }
import ./worklist

// Classifies the corporate action notices in a mail archive, and prints a CSV row for each.
data Options {
  archive: cli.File,       // the notices, as an mbox file
  review: cli.File,        // where to save the notices that need a person, as CSV
  holdings: cli.File?,     // print a worklist for these holdings, in place of the rows
  date_order: DateOrder?,  // how to read a date such as 03/04/2027
}

Options is cli.Cli {
  archive as "ARCHIVE",
  review as "--review FILE",
  holdings as "--holdings FILE",
  date_order as "--date-order"
}

// The ways that a run can fail, with the message for the user.
type Failure = bad_input(Text) | write_failed(Text)

const folder_record_subject = "DON'T DELETE THIS MESSAGE -- FOLDER INTERNAL DATA"

// `is_folder_data` goes by an X-IMAP field alone, which a real notice can have too.
fn is_folder_record(message: mbox.Message) -> Bool {
  claim if result {
    mail.envelope(message.bytes).subject == folder_record_subject
  }

  message.is_folder_data() and mail.envelope(message.bytes).subject == folder_record_subject
}

// The messages that the mbox reader has returned so far.
spec fn messages_read() -> [mbox.Message] {
  mbox.Reader.next.calls.filter_map(call => call.result else none)
}

spec fn notices_among(messages: [mbox.Message]) -> [mbox.Message] {
  has_folder_data = messages.first() is some(first) and is_folder_record(first)
  messages[if has_folder_data { 1 } else { 0 }..]
}

// Whether `added` begins the notices, each unchanged, and whole unless it's beside a doubtful cut.
spec fn begins(notices: [mbox.Message], added: [Added]) -> Bool {
  added.size <= notices.size and every at, message in added {
    is_cut = mail.may_be_remainder(notices[at])
      or (at + 1 < notices.size and mail.may_be_remainder(notices[at + 1]))
    message.bytes == notices[at].bytes and message.is_whole != is_cut
  }
}

fn read_holdings(path: Path) -> Holdings {
  file = io.read(path) catch e { fail Failure.bad_input("can't read the holdings: {e}") }
  Holdings.parse(file) catch bad {
    fail Failure.bad_input("line {bad.number} of the holdings: {bad.flaw.complaint}")
  }
}

fn read_archive(path: Path, order: DateOrder?, held: Holdings?) -> Report {
  // The archive is read to its end, and each notice is added once, in order and unchanged.
  claim if succeeds {
    last mbox.Reader.next returned none and mbox.Reader.next never failed
  }

  claim if succeeds {
    notices = notices_among(messages_read())
    result.messages.size == notices.size and begins(notices, result.messages)
  }

  claim before Report.add(_, _, _, given, _, searched) {
    given == order and identical(searched, held)
  }

  claim before io.reader(opened) { opened == path }

  finder = Finder.new()
  var file = io.reader(path), messages = mbox.Reader.new(), report = Report.new()
  messages.max_message_bytes = system.no_limit

  // A notice waits for the next message, which may turn out to be the rest of it.
  var is_first = true, waiting: mbox.Message? = none
  while messages.next(() => file.next()) is some(message) {
    invariant is_first == messages_read().is_empty()
    invariant waiting == notices_among(messages_read()).last()
    invariant report.messages.size == max(notices_among(messages_read()).size - 1, 0)
    invariant begins(notices_among(messages_read()), report.messages)

    if waiting is some(notice) {
      is_cut = mail.may_be_remainder(notice) or mail.may_be_remainder(message)
      report.add(notice.bytes, finder, order, is_whole: not is_cut, held)
    }

    // Only the first message can be a mail program's own record of the folder.
    if not (is_first and is_folder_record(message)) { waiting = message }
    is_first = false
  }

  if waiting is some(notice) {
    report.add(notice.bytes, finder, order, is_whole: not mail.may_be_remainder(notice), held)
  }

  report
}

fn save_reviews(path: Path, text: Str) {
  claim if succeeds { io.save_or_print returned _ }

  io.save_or_print(path, add => add(text))
}

fn Options.inputs(self) -> List<Path> {
  claim any path in result { path == @archive.path() }
  claim if @holdings is some(file) {
    any path in result { path == file.path() }
  }

  if @holdings is some(file) { [@archive.path(), file.path()] } else { [@archive.path()] }
}

fn run(options: Options) {
  // The only file that's written is the review list. That's only once it's known that neither it
  // nor the rows would go into an input, and that the rows wouldn't be lost.
  claim before io.save_or_print(saved, _) {
    review = options.review.path()
    saved == review
      and overlaps.was_found_safe(options.archive.path(), review)
      and overlaps.would_replace_rows(review) returned false
      and if options.holdings is some(file) { overlaps.was_found_safe(file.path(), review) }
  }

  // The only files that are opened for reading are the archive and the holdings.
  claim before io.reader(opened) { opened == options.archive.path() }
  claim before io.read(opened, _) { options.holdings is some(file) and opened == file.path() }

  // Any other use of files only looks at a path, to compare it.
  claim never uses files except [
    io.save_or_print,
    io.reader,
    io.Reader.next,
    io.read,
    io.stat,
    io.stat_no_follow,
    io.is_same_file,
  ]

  // Both outputs come from one reading of the archive, with the order for dates that was asked for.
  claim read_archive.calls.size <= 1
  claim before read_archive(path, order, _) {
    path == options.archive.path() and order == options.date_order
  }

  // The notices are searched for the holdings that were asked for.
  claim before read_archive(_, _, searched) {
    if options.holdings is some(file) {
      any read_holdings(path) returned held {
        path == file.path() and identical(searched, some(held))
      }
    } else {
      searched is none
    }
  }

  claim before save_reviews(_, text) {
    any read_archive returned report { report.has_reviews_in(text) }
  }

  // The rows or the worklist are all that's printed, and nobody has them without the review list.
  claim never uses Stdout except [io.write_stdout, io.save_or_print]
  claim io.write_stdout.calls.size <= 1
  claim before io.write_stdout(text) {
    save_reviews returned _ and any read_archive returned report {
      if options.holdings is none {
        report.has_rows_in(text)
      } else {
        text == worklist.csv(report).bytes
      }
    }
  }

  claim if succeeds { io.write_stdout returned _ }

  archive = options.archive.path()
  review = options.review.path()
  overlaps.check_outputs(archive, options.holdings?.path(), review) catch e {
    fail Failure.bad_input(match e {
      Overlap(overlap) => overlap.complaint
      io.Error(problem) => "{problem}"
    })
  }

  held = if options.holdings is some(file) { read_holdings(file.path()) } else { none }
  report = read_archive(archive, options.date_order, held) catch e {
    fail Failure.bad_input("can't read the archive: {e}")
  }

  save_reviews(review, report.reviews_csv()) catch e {
    fail Failure.write_failed("can't save the review list: {e}")
  }

  rows = if held is none { report.rows_csv() } else { worklist.csv(report) }
  io.write_stdout(rows) catch e { fail Failure.write_failed("the rows are incomplete: {e}") }

  notices = report.notice_count().with_noun("notice", "notices")
  io.print_error("{notices}: {report.rows.size} classified, {report.reviews.size} for review")
}

fn report_error(exit_code: u8, message: Str) -> u8 {
  io.report(exit_code, "notice-terms: {system.unquoted_line(message)}")
}

fn main() -> u8 {
  claim never uses files except [io.stat, io.is_same_file, run]
  claim never uses Stdout except [cli.read, cli.report, run]
  claim run.calls.size <= 1
  claim before run(given) {
    any cli.read<Options> returned options { identical(given, options) }
  }

  // Nothing is run or reported until it's known that the messages won't go into an input.
  claim before run(given) {
    any overlaps.goes_into_any(stream, inputs) returned false {
      stream is :stderr and inputs == given.inputs()
    }
  }

  claim before report_error(_, _) { run called }
  claim before cli.report(_) { overlaps.would_report_into_input returned false }

  claim run called
    or cli.read<Options> failed _
    or (overlaps.goes_into_any(:stderr) returned true and result == 2)
  claim if run failed _ { result == 2 or result == 3 }

  options = cli.read<Options>("notice-terms", prints_help: false) catch stop {
    return if overlaps.would_report_into_input(stop) { 2 } else { cli.report(stop) }
  }

  if overlaps.goes_into_any(:stderr, options.inputs()) { return 2 }
  run(options) catch failure {
    return match failure {
      :bad_input(message) => report_error(2, message)
      :write_failed(message) => report_error(3, message)
    }
  }

  0
}
