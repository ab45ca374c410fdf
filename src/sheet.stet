// Writes a table as CSV that's safe to open in a spreadsheet.
import csv
import system

// The cells that a CSV reader finds in each line of `text`.
pub spec fn lines_of(text: [u8]) -> List<List<List<u8>>> { csv.table_of(text, ',') }

// Whether a cell that was read is `text`, apart from a ' that was added to disarm a formula.
pub spec fn holds(cell: [u8], text: Str) -> Bool { csv.reads_back_as(cell, text, true) }

pub spec fn holds_all(line: [List<u8>], texts: [Text]) -> Bool {
  line.size == texts.size and every at, text in texts { holds(line[at], text) }
}

// Senders choose some of the text, so a spreadsheet must not run it as a formula.
pub spec fn is_safe_csv(text: [u8]) -> Bool {
  csv.is_table(text, ',', system.no_limit) and csv.is_formula_free(text)
}

// A table that's being written. Only its text is kept when the program runs.
pub type Sheet { writer: csv.Writer, pub readonly lines: ProofOnly<List<List<Text>>> }
  claim @writer.escapes_formulas() and @writer.separator_byte() == ','
  claim csv.has_valid_row_sizes(@lines)
  claim csv.is_written_table(@writer.pending_text(), @lines, ',', true)

pub fn Sheet.new() -> Sheet {
  claim result.lines.size == 0

  Sheet { writer: csv.Writer.for_people(',', line_ending: :lf), lines: proof_only([]) }
}

pub fn Sheet.add(edit self, take cells: List<Text>) {
  proved require cells.size > 0
  claim @lines == old @lines + [cells]

  spec before = @writer.pending_text()
  @writer.write_row(cells)
  @lines = proof_only(@lines + [cells])
  proof csv.written_table_grows(@writer.pending_text(), before, @lines, @lines.size - 1, @writer)
}

pub fn Sheet.into_text(take self) -> Text {
  claim is_safe_csv(result)
  claim lines_of(result).size == (old @lines).size
    and every at, cells in old @lines { holds_all(lines_of(result)[at], cells) }

  proof csv.written_table_reads_back(@writer.pending_text(), @lines, ',', true)
  var writer = take @writer
  writer.take_text()
}

// Returns a sheet's text with quotes around every cell below the headings. The writer only does
// that for a line with a sign such as an address's @, and can't be asked to.
pub fn with_quoted_cells(text: Str) -> Text {
  (headings, rest) = text.cut('\n')
  var quoted = "{headings}\n", reader = csv.reader(rest else "", ',')
  while reader.next() catch _ { panic("a sheet's text is valid CSV") } {
    for at, cell in reader.row {
      quoted.add(if at == 0 { "\"" } else { "\",\"" })
      quoted.add(cell.replace("\"", "\"\""))
    }

    quoted.add("\"\n")
  }

  quoted
}
