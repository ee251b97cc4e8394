// Reads recorded readings from CSV, a batch at a time. Whatever can't be read stops the whole file,
// so that no reading goes unchecked.
import csv
import io
import ./formats { BadLine }
import ./input { Input }
import ./limits { Batch, TestNumber }
import ./notes
import ./plain_rows { Layout, Scanner }
import ./station { Mark }

// A batch of about this many readings stays in a core's cache, and takes long enough to time.
const batch_size = 1024

const own_columns: [Str; 2] = ["test", "value"]

// The names of the columns that are only read if the user asks for them.
pub data Columns { station: Text? = none, unit: Text? = none }

// A batch of recorded readings. `lines` has the line of the file that each came from. `marks`
// and `units` have the station's verdict on each and its unit, or are empty if they aren't read.
pub type Recording {
  pub readonly batch: Batch,
  pub readonly lines: List<Int>,
  pub readonly marks: List<Mark> = [],
  pub readonly units: List<Text> = [],
}
  // Each reading has its line.
  claim @lines.size == @batch.values.size

pub fn Recording.new() -> Recording { Recording { batch: Batch.new(), lines: [] } }

pub fn Recording.add(edit self, test_number: TestNumber, value: F64, line: Int) {
  @batch.add(test_number, value)
  @lines.push(line)
}

// `scanner` reads the lines that it can, and `rows` reads the header and the other rows.
// - `layout` is none until the header has been read.
// - `lines` counts the file's lines so far, and `csv_lines` the lines that `rows` has been given.
// - `has_hash` is true if the last row that `rows` was given begins with #.
pub type Parser {
  rows: csv.LineReader,
  columns: Columns = Columns {},
  scanner: Scanner = Scanner.new(),
  pub readonly layout: Layout? = none,
  pub readonly lines: Int = 0,
  csv_lines: Int = 0,
  has_hash: Bool = false,
  pending: Recording = Recording.new(),
}

pub fn Parser.new(columns: Columns) -> Parser { Parser { rows: formats.row_reader(), columns } }

// Returns a parser that starts at a row in the middle of a file, and calls that row's line 1.
pub fn Parser.after_header(layout: Layout) -> Parser {
  // The CSV reader only needs a header that's as wide as the real one. That's its first line,
  // though it isn't one of the file's.
  var rows = formats.row_reader()
  _ = rows.add_line(",".repeat(layout.width - 1))
  Parser { rows, layout, csv_lines: 1 }
}

pub fn Parser.is_between_rows(self) -> Bool { @layout is not none and not @rows.is_mid_row() }

// Turns a line number that `rows` gives for its current row into the file's. They differ because
// `rows` never sees a note, or a line that the scanner reads.
fn Parser.line_in_file(self, csv_line: Int) -> Int { csv_line + @lines - @csv_lines }

fn Parser.not_csv(self, kind: csv.ErrorKind) -> BadLine {
  BadLine { line: @line_in_file(@rows.error_line()), problem: :not_csv(kind) }
}

fn Parser.find_column(self, name: Str) -> Size {
  formats.find_columns(@rows.names, [name], @lines)[0]
}

fn Parser.add_to_row(edit self, text: [u8]) {
  @csv_lines += 1
  match formats.add_line(edit @rows, text) {
    :row => {
      layout = @layout else panic("the header comes first")
      line = @line_in_file(@rows.line)
      test_number = formats.parse_test_number(@rows.row[layout.test_column])
        else fail BadLine { line, problem: :bad_test_number }
      value = formats.parse_number(@rows.row[layout.value_column])
        else fail BadLine { line, problem: :bad_value }
      if layout.station_column is some(column) {
        mark = formats.parse_mark(@rows.row[column]) else fail BadLine { line, problem: :bad_mark }
        @pending.marks.push(mark)
      }

      if layout.unit_column is some(column) {
        cell = formats.written_bytes(@rows.row[column])
        @pending.units.push(formats.parse_unit(cell) else fail BadLine { line, problem: :bad_unit })
      }

      @pending.add(test_number, value, line)
    }
    :invalid(kind) => fail @not_csv(kind)
    :need_input => if @layout is none and not @rows.names.is_empty() {
      @layout = Layout {
        width: @rows.names.size,
        test_column: @find_column("test"),
        value_column: @find_column("value"),
        station_column: @columns.station.map(name => @find_column(name)),
        unit_column: @columns.unit.map(name => @find_column(name)),
      }
    }
  }
}

fn Parser.is_note(self, line: [u8]) -> Bool {
  not @rows.is_mid_row() and notes.is_note(line, own_columns, @layout?.test_column)
}

fn Parser.add_line(edit self, text: [u8]) {
  @lines += 1
  if @is_note(text) { return formats.refuse_lone_cr(text, @lines) }

  if not @rows.is_mid_row() { @has_hash = notes.has_hash(text) }
  @add_to_row(text) catch bad { fail bad.with_hint(@has_hash) }
}

// Returns the number of bytes that the scanner could read.
fn Parser.scan(edit self, text: [u8]) -> Size {
  layout = @layout else panic("the header comes first")
  size = @scanner.read(text, layout, edit @pending.batch, edit @pending.marks, edit @pending.units)
  count = @pending.batch.size() - @pending.lines.size
  for line in @lines + 1..@lines + 1 + count { @pending.lines.push(line) }
  @lines += count
  size
}

fn Parser.flush(edit self, handle: fn(Recording)) {
  handle(@pending)
  @pending.batch.clear()
  @pending.lines.clear()
  @pending.marks.clear()
  @pending.units.clear()
}

// Reads the whole lines at the start of the text, and returns the number of bytes in them. It stops
// before any row or note that doesn't begin in the first `enough` bytes.
pub fn Parser.add(edit self, text: [u8], enough: Size, handle: fn(Recording)) -> Size {
  var at: Size = 0
  while at < enough or not @is_between_rows() {
    line = text[at..].first_items(1 + (text[at..].find('\n') else return at))
    is_row = @is_between_rows() and not @is_note(line)
    var size = if is_row { @scan(text[at..].first_items(enough - at)) } else { 0 }
    if size == 0 {
      size = line.size
      @add_line(line)
    }

    at += size
    if @pending.lines.size >= batch_size { @flush(handle) }
  }

  at
}

// Ends the input. `rest` is what comes after its last LF.
pub fn Parser.finish(edit self, rest: [u8], handle: fn(Recording)) {
  if not rest.is_empty() { @add_line(rest) }
  if @rows.end() is :invalid(kind) { fail @not_csv(kind).with_hint(@has_hash) }
  if @layout is none { fail BadLine { line: 1, problem: :no_column("test") } }
  if not @pending.lines.is_empty() { @flush(handle) }
}

// Reads the header, if it hasn't had that, and the rows that begin before the offset `until`.
pub fn Parser.read_rows(
  edit self,
  edit input: Input,
  until: Size,
  read_at: fn(Size, edit [u8]) -> Size fails io.Error,
  handle: fn(Recording),
) {
  loop {
    input.skip(@add(input.unread(), max(until - input.position, 0), handle))
    if input.position >= until and @is_between_rows() { return @finish([], handle) }
    if not input.read_more(until, read_at) { break }
  }

  @finish(input.unread(), handle)
  input.skip(input.unread().size)
}
