// Reads the rows that most recordings consist of, many at a time: lines with no quotes. If
// the station's columns are read, a cell may also be wholly in quotes, as a unit with a comma is.
// It stops before any other line, and before any mistake, and leaves those to the CSV reader.
// It has to stop at a note whose # has a space or a tab after it, since that may be a whole row. No
// other note has both a row's width and a test number.
import masks
import cpu/simd
import cpu/simd512
import ./blocks { Block }
import ./formats
import ./limits { Batch }
import ./numerals { Decimals, Row, RowCount, WholeNumbers, lanes, max_rows }
import ./station { Mark }

// How many cells a row has, and which of them hold the reading.
pub data Layout {
  width: Size,
  test_column: Size,
  value_column: Size,
  station_column: Size? = none,
  unit_column: Size? = none,
} where test_column < width, value_column < width, unit_column is none or station_column is not none

// One call takes no more than this, so that its scratch space stays in a core's nearest cache.
const max_cells = 2048

// Scratch space. `starts` has the position at which each cell begins, and one more after the last.
pub type Scanner {
  starts: [u16; max_cells + 1] = [0; max_cells + 1],
  test_numbers: WholeNumbers = WholeNumbers.new(),
  values: Decimals = Decimals.new(),
}

pub fn Scanner.new() -> Scanner { Scanner {} }

// Writes `base` plus the position of each set bit, and then some meaningless ones. Writing a fixed
// number of them spares a branch that couldn't be predicted.
inline fn write_positions(separators: u64, base: Size, edit starts: [u16]) {
  require starts.size == 64

  var rest = separators
  for k in 0..10 {
    starts[k] = u16.wrap(base + rest.trailing_zeros())
    rest = masks.clear_first_set_bit(rest)
  }

  var written: Size = 10
  while rest != 0 {
    for edit start in starts[written..written + 6] {
      start = u16.wrap(base + rest.trailing_zeros())
      rest = masks.clear_first_set_bit(rest)
    }

    written += 6
  }
}

// Fills in `starts` for the plain lines at the start of the text, and returns the number of those
// lines and of the separators found. Every line has to end in CR LF if `has_cr`, and else in LF.
inline fn find_cells(
  text: [u8],
  has_cr: Bool,
  allows_quotes: Bool,
  edit starts: [u16],
) -> (Size, Size) {
  require starts.size == max_cells + 1

  var at: Size = 0, lines: Size = 0, cells: Size = 0, previous = Block.line_ending()
  rows_have_hashes = text.starts_with("#")

  // A block can have 32 lines that aren't blank.
  last_block = min(text.size, u16.max_value()) - 64
  while at <= last_block and cells <= max_cells - 64 and lines <= max_rows - 32 {
    block = Block(text[at..at + 64], previous, allows_quotes)
    not_plain = block.stray_quotes(previous, allows_quotes)
      | block.blank_lines(previous)
      | block.likely_notes(previous, rows_have_hashes)
      | block.wrong_endings(previous, has_cr)

    write_positions(block.separators(), at + 1, edit starts[cells + 1..cells + 65])
    if not_plain != 0 {
      before = (not_plain - 1) & ~not_plain
      return (
        lines + (block.lfs & before).count_ones(),
        cells + (block.separators() & before).count_ones(),
      )
    }

    lines += block.lfs.count_ones()
    cells += block.separators().count_ones()
    previous = block
    at += 64
  }

  (lines, cells)
}

// Copies out the cells of each reading. Returns false if a row has the wrong number of cells.
inline fn Scanner.load_cells(
  edit self,
  text: [u8],
  layout: Layout,
  rows: RowCount,
  has_cr: Bool,
) -> Bool {
  require rows * layout.width <= max_cells

  // A cell ends one byte before the next begins, or two if a CR comes between them.
  test_gap = 1 + Int(has_cr and layout.test_column == layout.width - 1)
  value_gap = 1 + Int(has_cr and layout.value_column == layout.width - 1)
  for row in 0..rows {
    starts = @starts[row * layout.width..][..layout.width + 1]

    // With one LF to a row, every row is as wide as it should be if each of them ends at an LF.
    if text[Int(starts[layout.width]) - 1] != '\n' { return false }

    @test_numbers.load(
      row,
      text,
      starts[layout.test_column],
      Int(starts[layout.test_column + 1]) - test_gap,
    )
    @values.load(
      row,
      text,
      starts[layout.value_column],
      Int(starts[layout.value_column + 1]) - value_gap,
    )
  }

  true
}

// Counts the rows that come before any with the wrong number of cells.
fn Scanner.rows_of_width(self, text: [u8], width: Size, lines: RowCount) -> RowCount {
  for row in 0..lines {
    for column in 1..=width {
      ends_line = text[Int(@starts[row * width + column]) - 1] == '\n'
      if ends_line != (column == width) { return row }
    }
  }

  lines
}

// Returns a cell without any quotes around it. It may have spaces, or the line's CR.
fn Scanner.cell(self, text: [u8], index: Size) -> [u8] {
  written = text[@starts[index]..@starts[index + 1] - 1]
  if written.strip_prefix("\"") is some(rest) { rest.cut('"').0 } else { written }
}

// Parses the cells of a row that were declined. Returns false if one of them can't be read.
fn Scanner.parse_declined(edit self, text: [u8], layout: Layout, row: Row) -> Bool {
  first_cell = row * layout.width
  if @test_numbers.values[row] == numerals.declined {
    cell = @cell(text, first_cell + layout.test_column).utf8() else return false
    @test_numbers.values[row] = formats.parse_test_number(cell) else return false
  }

  if @values.values[row].is_nan() {
    cell = @cell(text, first_cell + layout.value_column).utf8() else return false
    @values.values[row] = formats.parse_number(cell) else return false
  }

  true
}

// Returns the number of rows that come before any whose reading can't be read.
inline fn Scanner.convert(edit self, text: [u8], layout: Layout, rows: RowCount) -> RowCount {
  @test_numbers.convert(rows)
  @values.convert(rows)
  for first_row in 0..rows by lanes {
    var declined: u64 = masks.bitmask_x16(k => {
      (@test_numbers.values[first_row + k] == numerals.declined)
        | @values.values[first_row + k].is_nan()
    })

    while declined != 0 {
      row = first_row + masks.first_set_bit(declined)
      if row >= rows { break }
      if not @parse_declined(text, layout, row) { return row }
      declined = masks.clear_first_set_bit(declined)
    }
  }

  rows
}

// Adds each row's mark and unit, if the layout has them. Returns the number of rows that come
// before any in which one can't be read.
fn Scanner.read_station_cells(
  self,
  text: [u8],
  layout: Layout,
  rows: RowCount,
  edit marks: List<Mark>,
  edit units: List<Text>,
) -> RowCount {
  station_column = layout.station_column else return rows
  for row in 0..rows {
    first_cell = row * layout.width
    mark = formats.parse_mark(@cell(text, first_cell + station_column)) else return row
    if layout.unit_column is some(unit_column) {
      units.push(formats.parse_unit(@cell(text, first_cell + unit_column)) else return row)
    }

    marks.push(mark)
  }

  rows
}

// Adds the readings of some rows at the start of the text, perhaps none, to the batch. Returns the
// number of bytes in those rows, each of which is one line.
pub simd fn Scanner.read(
  edit self,
  text: [u8],
  layout: Layout,
  edit batch: Batch,
  edit marks: List<Mark>,
  edit units: List<Text>,
) -> Size {
  claim batch.size() >= old batch.size()

  simd512.enable()
  simd.enable_gathers()

  first_lf = text.find('\n') else return 0
  has_cr = text[..first_lf].ends_with("\r")

  // Each call is compiled to a loop of its own, so the first does no work on quotes.
  (found, cells) = if layout.station_column is none {
    find_cells(text, has_cr, allows_quotes: false, starts: edit @starts)
  } else {
    find_cells(text, has_cr, allows_quotes: true, starts: edit @starts)
  }

  // If a row is the wrong width, this goes round once, and keeps the rows that come before it.
  var lines = RowCount(found)
  while lines * layout.width > cells or not @load_cells(text, layout, lines, has_cr) {
    lines = @rows_of_width(text, layout.width, lines)
  }

  converted = @convert(text, layout, lines)
  rows = @read_station_cells(text, layout, converted, edit marks, edit units)
  batch.extend(@test_numbers.values[..rows], @values.values[..rows])
  @starts[rows * layout.width]
}
