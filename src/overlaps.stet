// Checks that nothing that the program writes would go into an input, and that the review list
// wouldn't replace the rows. It compares files without opening them.
import cli
import io

pub table Overlap        | complaint: Str {
  review_over_archive    | "the review list would overwrite the archive"
  review_over_holdings   | "the review list would overwrite the holdings"
  review_over_rows       | "the review list would overwrite the rows"
  rows_into_archive      | "the rows would be written into the archive"
  worklist_into_holdings | "the worklist would be written into the holdings"
}

// Fails unless it's safe to save the review list, and to print the rows or the worklist. The
// order decides which complaint a run with two faults gets.
pub fn check_outputs(archive: Path, holdings: Path?, review: Path) {
  claim if succeeds {
    was_found_safe(archive, review) and would_replace_rows(review) returned false
  }

  claim if succeeds and holdings is some(path) { was_found_safe(path, review) }

  if holdings is some(path) {
    if io.is_same_file(path, review) { fail Overlap.review_over_holdings }
    if goes_into(:stdout, path) { fail Overlap.worklist_into_holdings }
  }

  if io.is_same_file(archive, review) { fail Overlap.review_over_archive }
  if would_replace_rows(review) { fail Overlap.review_over_rows }
  if goes_into(:stdout, archive) { fail Overlap.rows_into_archive }
}

// Whether it was checked that neither the review list nor standard output goes to `input`.
pub spec fn was_found_safe(input: Path, review: Path) -> Bool {
  io.is_same_file(input, review) returned false and goes_into(:stdout, input) returned false
}

// Whether saving to `path` would replace the file that the rows are printed to. A link to that
// file, such as /dev/stdout, is written in order and not replaced.
fn would_replace_rows(path: Path) -> Bool {
  io.stat_no_follow(path)?.kind == :file and io.is_same_file(path, "/dev/stdout")
}

pub type Stream = stdout | stderr

// An input that's read from a terminal isn't changed by printing there.
fn goes_into(stream: Stream, input: Path) -> Bool {
  stream_path: Path = match stream {
    :stdout => "/dev/stdout"
    :stderr => "/dev/stderr"
  }

  io.stat(input)?.kind == :file and io.is_same_file(input, stream_path)
}

// An input that can't be looked at is left for its reader to report, since that message mustn't be
// printed until the others have been checked.
pub fn goes_into_any(stream: Stream, inputs: [Path]) -> Bool {
  claim if not result {
    goes_into never returned true and every input in inputs { goes_into(stream, input) called }
  }

  for input in inputs {
    is_same = goes_into(stream, input) catch _ { continue }
    if is_same { return true }
  }

  false
}

// Whether the help, or the complaint about the command line, would go into a file that it names.
pub fn would_report_into_input(stop: cli.Error) -> Bool {
  goes_into_any(if stop.reason is :help { :stdout } else { :stderr }, named_files())
}

// A command line that wasn't read doesn't say which files are inputs, so any that it names may be.
fn named_files() -> List<Path> {
  var paths = List<Path>()
  for argument in Env.args() {
    paths.push("{argument}")

    // The option may be misspelled, as in --holding=held.csv.
    if argument.split_settings("=") is [_, value] { paths.push("{value}") }

    // That misses a name with an = of its own, as in --holdings=day=1.csv, since a Setting can't be
    // split at just its first =.
    if argument.after_prefix("--holdings=") is some(value) { paths.push("{value}") }
  }

  paths
}
