// Reads CSV a row at a time: the limits, and the cells that recordings have too. A `source` returns
// the next piece of a file, or none at its end. Whatever can't be read stops the whole file.
import csv
import streams
import system
import ./byte_order_marks
import ./limits { Bound, Limit, TestNumber, Threshold }
import ./notes
import ./station { Mark }

// Every escape begins with this byte. A real character that looks like one has to be escaped too.
const escape_lead: u8 = 0xf4

pub type Problem =
  | not_csv(csv.ErrorKind)
  | no_column(Text)
  | bad_test_number
  | bad_low_bound
  | bad_high_bound
  | bad_value
  | bad_mark
  | bad_unit
  | repeated_test(first_line: Int)
  | maybe_a_note(Problem)  // The row begins with #, and may have been meant as a note.

pub data BadLine { line: Int, problem: Problem }

fn Problem.message(self) -> Text {
  match self {
    :not_csv(kind) => "{kind.message()}"
    :no_column(name) => "the header has no column named {name}"
    :bad_test_number => "expected a test number from 0 to {u32.max_value()}"
    :bad_low_bound => "expected a low bound such as >=1.5 or >1.5, or a blank"
    :bad_high_bound => "expected a high bound such as <=1.5 or <1.5, or a blank"
    :bad_value => "expected a value that fits a 64-bit float, or nan or inf"
    :bad_mark => "expected the station's verdict as P, PASS, F or FAIL, or a blank"
    :bad_unit => "expected a unit that isn't blank, in UTF-8"
    :repeated_test(first_line) => "this test is already listed on line {first_line}"
    :maybe_a_note(problem) => "{problem.message()} (a note needs a space after its #)"
  }
}

pub fn BadLine.message(self) -> Text { "line {@line}: {@problem.message()}" }

// `has_hash` is true if the row that's refused begins with #.
pub fn BadLine.with_hint(self, has_hash: Bool) -> BadLine {
  if has_hash { BadLine { line: @line, problem: :maybe_a_note(@problem) } } else { self }
}

// An editor may show what follows a lone CR as a row, so a note that holds one can't be skipped.
pub fn refuse_lone_cr(note: [u8], line: Int) {
  if note.find('\r') is some(at) and note.get(at + 1) != '\n' {
    fail BadLine { line, problem: :not_csv(:bare_cr) }
  }
}

pub fn parse_test_number(cell: Str) -> TestNumber? { u32.of(try cell.trim().parse_digits(10)) }

pub fn parse_number(cell: Str) -> F64? {
  text = cell.trim()
  text.to_float() else text.to_inf_or_nan()
}

pub fn parse_mark(cell: [u8]) -> Mark? {
  word = cell.trim()
  if word.equals_no_case_ascii("p") or word.equals_no_case_ascii("pass") { return :accepted }
  if word.equals_no_case_ascii("f") or word.equals_no_case_ascii("fail") { return :rejected }
  if word.is_empty() { :blank } else { none }
}

pub fn parse_unit(cell: [u8]) -> Str? {
  unit = try cell.trim().utf8()
  if unit.is_empty() { none } else { unit }
}

// `sign` is ">" for a low bound, and "<" for a high one.
fn parse_bound(cell: Str, sign: Str) -> Bound? {
  if cell.is_blank() { return :missing }
  rest = try cell.trim().strip_prefix(sign)
  if rest.strip_prefix("=") is some(number) {
    :inclusive(try Threshold.of(try parse_number(number)))
  } else {
    :exclusive(try Threshold.of(try parse_number(rest)))
  }
}

pub fn find_columns(header: [Text], names: [Str], line: Int) -> List<Int> {
  names.map(name => {
    if header.count(cell => cell.trim() == name) > 1 {
      fail BadLine { line, problem: :not_csv(:duplicate_column) }
    }

    header.find_where(cell => cell.trim() == name)
      else fail BadLine { line, problem: :no_column(name) }
  })
}

// It lets columns share a name, and `find_columns` refuses that for those that are used.
pub fn row_reader() -> csv.LineReader {
  csv.named_line_reader_with(csv.Options {
    leniency: csv.Leniency { trim_around_quotes: true },
    header_rules: csv.HeaderRules { duplicate_names: :first },
    max_row_bytes: system.no_limit,
  })
}

fn is_blank(line: [u8]) -> Bool { byte_order_marks.strip(line).trim().is_empty() }

// Passes a line to the CSV reader, which would take a line of spaces for a row, and refuse a byte
// that isn't UTF-8. Such a byte is escaped as one in a file's name is. No number or verdict can
// hold an escape, and `written_bytes` undoes it.
pub fn add_line(edit rows: csv.LineReader, line: [u8]) -> csv.LineResult {
  if not rows.is_mid_row() and is_blank(line) { return rows.add_line("\n") }

  is_header = rows.names.is_empty()
  if line.utf8() is not none and not line.has(escape_lead) { return rows.add_line(line) }
  added = rows.add_line(system.decode_file_name(line))

  // A header with no test column is refused anyway. This gives the real reason for a UTF-16 file.
  is_utf16 = is_header
    and byte_order_marks.utf16.any(start => line.starts_with(start))
    and not rows.is_mid_row()
    and not rows.names.any(name => name.trim() == "test")
  if is_utf16 { :invalid(:invalid_utf8) } else { added }
}

// Returns what the file had in a cell of a line that was passed to `add_line`.
pub fn written_bytes(cell: Str) -> List<u8> { system.raw_name_bytes(cell) }

// Calls `handle` with each row's line and cells, and with where the named columns are among those.
// The first of the names is test.
pub fn each_row<E>(
  source: fn() -> List<u8>? fails E,
  names: [Str],
  handle: fn(Int, [Text], [Int]) fails BadLine,
) fails E | BadLine {
  var lines = streams.LineReader.new(system.no_limit), rows = row_reader(), columns = List<Int>()

  // `rows` never sees the notes, so it doesn't count them.
  var note_count = 0, has_hash = false
  {
    while lines.next(() => source()) catch streams.LineTooLong(_) { panic("lines have no limit") } {
      line = lines.line_with_ending()
      if not rows.is_mid_row() {
        is_note = notes.is_note(line, names, columns.first())
        has_hash = not is_note and notes.has_hash(line)
        if is_note {
          refuse_lone_cr(line, lines.number)
          note_count += 1
          continue
        }
      }

      match add_line(edit rows, line) {
        :row => handle(note_count + rows.line, rows.row, columns)
        :invalid(kind) => fail BadLine {
          line: note_count + rows.error_line(),
          problem: :not_csv(kind),
        }
        :need_input => if columns.is_empty() and not rows.names.is_empty() {
          columns = find_columns(rows.names, names, lines.number)
        }
      }
    }

    if rows.end() is :invalid(kind) {
      fail BadLine { line: note_count + rows.error_line(), problem: :not_csv(kind) }
    }
  } catch BadLine(bad) {
    fail bad.with_hint(has_hash)
  }

  if columns.is_empty() { fail BadLine { line: 1, problem: :no_column(names[0]) } }
}

pub fn read_limits<E>(source: fn() -> List<u8>? fails E) -> List<Limit> fails E | BadLine {
  // No test is listed twice, so no limit is hidden by an earlier one.
  claim if succeeds { limits.has_no_repeats(result) }

  var listed = List<Limit>(), first_lines = Map<TestNumber, Int>()
  each_row(() => source(), ["test", "low", "high"], (line, cells, columns) => {
    invariant every limit in listed { first_lines.has(limit.test_number) }

    test_number = parse_test_number(cells[columns[0]])
      else fail BadLine { line, problem: :bad_test_number }
    low = parse_bound(cells[columns[1]], ">") else fail BadLine { line, problem: :bad_low_bound }
    high = parse_bound(cells[columns[2]], "<") else fail BadLine { line, problem: :bad_high_bound }
    if first_lines.get(test_number) is some(first_line) {
      fail BadLine { line, problem: :repeated_test(first_line) }
    }

    first_lines[test_number] = line
    listed.push(Limit { test_number, low, high })
  })

  listed
}
