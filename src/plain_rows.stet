// Reads the rows that most recordings consist of, many at a time: lines of ASCII with no quotes.
// It stops before any other line, and before any mistake, and leaves those to the CSV reader.
import hint
import masks
import cpu/simd
import cpu/simd512
import ./formats
import ./limits { Batch }
import ./numerals

// How many cells a row has, and which of them hold the reading.
pub data Layout { width: Size, test_column: Size, value_column: Size }
  where test_column < width, value_column < width

// One call takes no more than this, so that its scratch space stays in a core's nearest cache.
const max_cells = 2048
const max_rows = 256

// Numbers are converted in groups of this many rows.
const lanes = 16

// Scratch space. `ends[i + 1]` is the position of the comma or LF that ends cell i, and `ends[0]`
// is the position before the first cell. The rest have an item for each row.
pub type Scanner {
  ends: [i32; max_cells + 1] = [-1; max_cells + 1],
  test_words: [u64; max_rows] = [0; max_rows],
  test_sizes: [i32; max_rows] = [0; max_rows],
  value_firsts: [u8; max_rows] = [0; max_rows],
  value_words_before_last: [u64; max_rows] = [0; max_rows],
  value_words: [u64; max_rows] = [0; max_rows],
  value_sizes: [i32; max_rows] = [0; max_rows],
  test_numbers: [u32; max_rows] = [0; max_rows],
  values: [F64; max_rows] = [0.0; max_rows],
}

pub fn Scanner.new() -> Scanner { Scanner {} }

// Notes the position of each set bit, and then some meaningless ones. Writing a fixed number of
// them spares a branch that couldn't be predicted.
inline fn note_positions(separators: u64, base: i32, edit ends: [i32]) {
  require ends.size == 64

  var rest = separators
  for k in 0..10 {
    ends[k] = base +% i32(rest.trailing_zeros())
    rest = masks.clear_first_set_bit(rest)
  }

  var noted: Size = 10
  while rest != 0 {
    for edit end in ends[noted..noted + 6] {
      end = base +% i32(rest.trailing_zeros())
      rest = masks.clear_first_set_bit(rest)
    }

    noted += 6
  }
}

// Fills in `ends` for the plain lines at the start of the text, and returns the number of those
// lines and of the separators found. Every line has to end in CR LF if `has_cr`, and else in LF.
inline fn find_cell_ends(text: [u8], has_cr: Bool, edit ends: [i32]) -> (Size, Size) {
  require ends.size == max_cells + 1

  var at: Size = 0, lines: Size = 0, cells: Size = 0
  var last_lfs = u64(1) << 63, last_crs = u64(0)
  needs_cr = if has_cr { u64.max_value() } else { 0 }

  // A block can have 32 lines that aren't blank.
  last_block = min(text.size, i32.max_value()) - 64
  while at <= last_block and cells <= max_cells - 64 and lines <= max_rows - 32 {
    block = text[at..at + 64]
    commas = masks.bitmask_x64(k => block[k] == ',')
    lfs = masks.bitmask_x64(k => block[k] == '\n')
    crs = masks.bitmask_x64(k => block[k] == '\r')
    unusual = masks.bitmask_x64(k => (block[k] == '"') | (block[k] >= 0x80))
    blank_lines = ((lfs <<% 1) | (last_lfs >> 63)) & (lfs | crs)
    wrong_endings = ((crs <<% 1) | (last_crs >> 63)) ^ (lfs & needs_cr)
    stops = unusual | blank_lines | wrong_endings

    note_positions(commas | lfs, i32(at), edit ends[cells + 1..cells + 65])
    if stops != 0 {
      before = (stops - 1) & ~stops
      return (lines + (lfs & before).count_ones(), cells + ((commas | lfs) & before).count_ones())
    }

    lines += lfs.count_ones()
    cells += (commas | lfs).count_ones()
    (last_lfs, last_crs) = (lfs, crs)
    at += 64
  }

  (lines, cells)
}

// Returns the eight bytes before `end`, with zeros for any that would come before the text.
inline fn word_before(text: [u8], end: Int) -> u64 {
  if end >= 8 { return text.load_le64(end - 8) }
  hint.cold_path()
  if end <= 0 { 0 } else { text.load_le64(0) <<% (64 - 8 * end) }
}

// Copies out the cells of each reading. Returns false if a row has the wrong number of cells.
inline fn Scanner.load_cells(
  edit self,
  text: [u8],
  layout: Layout,
  rows: Size,
  has_cr: Bool,
) -> Bool {
  require rows <= max_rows, rows * layout.width <= max_cells

  test_cr = i32(Int(has_cr and layout.test_column == layout.width - 1))
  value_cr = i32(Int(has_cr and layout.value_column == layout.width - 1))
  for row in 0..rows {
    ends = @ends[row * layout.width..][..layout.width + 1]

    // With one LF to a row, every row is as wide as it should be if each of them ends at an LF.
    if text[ends[layout.width]] != '\n' { return false }

    test_end = ends[layout.test_column + 1] - test_cr
    @test_sizes[row] = test_end - ends[layout.test_column] - 1
    @test_words[row] = word_before(text, test_end)

    value_start = ends[layout.value_column] + 1
    value_end = ends[layout.value_column + 1] - value_cr
    @value_sizes[row] = value_end - value_start
    @value_firsts[row] = text[value_start]
    @value_words_before_last[row] = word_before(text, Int(value_end) - 8)
    @value_words[row] = word_before(text, value_end)
  }

  true
}

// Converts the cells of `lanes` rows, and returns a mask of those with a cell that was declined.
inline fn Scanner.convert(edit self, first_row: Size) -> u64 {
  require first_row + lanes <= max_rows

  for row in first_row..first_row + lanes {
    @test_numbers[row] = numerals.whole_number(@test_words[row], @test_sizes[row])
  }

  for row in first_row..first_row + lanes {
    @values[row] = numerals.decimal_number(
      @value_firsts[row],
      @value_words_before_last[row],
      @value_words[row],
      @value_sizes[row],
    )
  }

  masks.bitmask_x16(k => {
    (@test_numbers[first_row + k] == numerals.declined) | @values[first_row + k].is_nan()
  })
}

fn Scanner.cell(self, text: [u8], index: Size) -> Str {
  text[@ends[index] + 1..@ends[index + 1]].utf8() else panic("a plain row is ASCII")
}

// Parses the cells of a row that were declined. Returns false if one of them can't be read.
fn Scanner.parse_declined(edit self, text: [u8], layout: Layout, row: Size) -> Bool {
  first_cell = row * layout.width
  if @test_numbers[row] == numerals.declined {
    @test_numbers[row] =
      formats.parse_test_number(@cell(text, first_cell + layout.test_column)) else return false
  }

  if @values[row].is_nan() {
    @values[row] =
      formats.parse_number(@cell(text, first_cell + layout.value_column)) else return false
  }

  true
}

// Returns the number of rows that come before any whose reading can't be read.
inline fn Scanner.convert_rows(edit self, text: [u8], layout: Layout, rows: Size) -> Size {
  for first_row in 0..rows by lanes {
    var declined = @convert(first_row)
    while declined != 0 {
      row = first_row + masks.first_set_bit(declined)
      if row >= rows { break }
      if not @parse_declined(text, layout, row) { return row }
      declined = masks.clear_first_set_bit(declined)
    }
  }

  rows
}

// Adds the readings of some rows at the start of the text, perhaps none, to the batch. Returns the
// number of bytes in those rows, each of which is one line.
pub simd fn Scanner.read(edit self, text: [u8], layout: Layout, edit batch: Batch) -> Size {
  simd512.enable()
  simd.enable_gathers()

  first_lf = text.find('\n') else return 0
  has_cr = text[..first_lf].ends_with("\r")
  (lines, cells) = find_cell_ends(text, has_cr, edit @ends)
  if lines * layout.width > cells or not @load_cells(text, layout, lines, has_cr) { return 0 }

  rows = @convert_rows(text, layout, lines)
  batch.extend(@test_numbers[..rows], @values[..rows])
  @ends[rows * layout.width] + 1
}
