// Reads the rows that most recordings consist of, many at a time: lines of ASCII with no quotes.
// It stops before any other line, and before any mistake, and leaves those to the CSV reader.
import masks
import cpu/simd512
import ./formats
import ./limits { Batch }

// How many cells a row has, and which of them hold the reading.
pub data Layout { width: Size, test_column: Size, value_column: Size }
  where test_column < width, value_column < width

// One call takes no more than this, so that its scratch space stays in a core's nearest cache.
const max_cells = 2048
const max_rows = 256

// Scratch space. `ends[i + 1]` is the position of the comma or LF that ends cell i, and `ends[0]`
// is the position before the first cell.
pub type Scanner { ends: List<i32> } where ends.size == max_cells + 1

pub fn Scanner.new() -> Scanner { Scanner { ends: List.filled(max_cells + 1, i32(-1)) } }

// Notes the position of each set bit, and then some meaningless ones. Writing a fixed number of
// them spares a branch that couldn't be predicted.
inline fn note_positions(separators: u64, base: i32, edit ends: [i32]) {
  require ends.size == 64

  var rest = separators
  for k in 0..10 {
    ends[k] = base +% i32(rest.trailing_zeros())
    rest = masks.clear_first_set_bit(rest)
  }

  var noted: Size = 10
  while rest != 0 {
    for edit end in ends[noted..noted + 6] {
      end = base +% i32(rest.trailing_zeros())
      rest = masks.clear_first_set_bit(rest)
    }

    noted += 6
  }
}

// Fills in `ends` for the plain lines at the start of the text, and returns the number of those
// lines and of the separators found. Every line has to end in CR LF if `has_cr`, and else in LF.
inline fn find_cell_ends(text: [u8], has_cr: Bool, edit ends: [i32]) -> (Size, Size) {
  require ends.size == max_cells + 1

  var at: Size = 0, lines: Size = 0, cells: Size = 0
  var last_lfs = u64(1) << 63, last_crs = u64(0)
  needs_cr = if has_cr { u64.max_value() } else { 0 }

  // A block can have 32 lines that aren't blank.
  last_block = min(text.size, i32.max_value()) - 64
  while at <= last_block and cells <= max_cells - 64 and lines <= max_rows - 32 {
    block = text[at..at + 64]
    commas = masks.bitmask_x64(k => block[k] == ',')
    lfs = masks.bitmask_x64(k => block[k] == '\n')
    crs = masks.bitmask_x64(k => block[k] == '\r')
    unusual = masks.bitmask_x64(k => (block[k] == '"') | (block[k] >= 0x80))
    blank_lines = ((lfs <<% 1) | (last_lfs >> 63)) & (lfs | crs)
    wrong_endings = ((crs <<% 1) | (last_crs >> 63)) ^ (lfs & needs_cr)
    stops = unusual | blank_lines | wrong_endings

    note_positions(commas | lfs, i32(at), edit ends[cells + 1..cells + 65])
    if stops != 0 {
      before = (stops - 1) & ~stops
      return (lines + (lfs & before).count_ones(), cells + ((commas | lfs) & before).count_ones())
    }

    lines += lfs.count_ones()
    cells += (commas | lfs).count_ones()
    (last_lfs, last_crs) = (lfs, crs)
    at += 64
  }

  (lines, cells)
}

fn cell_at(text: [u8], ends: [i32], cell: Size) -> Str {
  text[ends[cell] + 1..ends[cell + 1]].utf8() else panic("a plain row is ASCII")
}

// Adds the readings of some rows at the start of the text, perhaps none, to the batch. Returns the
// number of bytes in those rows, each of which is one line.
pub simd fn Scanner.read(edit self, text: [u8], layout: Layout, edit batch: Batch) -> Size {
  simd512.enable()

  first_lf = text.find('\n') else return 0
  has_cr = text[..first_lf].ends_with("\r")
  (lines, cells) = find_cell_ends(text, has_cr, edit @ends)

  // With one LF to a row, every row is as wide as it should be if each of them ends at an LF.
  width = layout.width
  if lines * width > cells { return 0 }
  for row in 0..lines {
    if text[@ends[(row + 1) * width]] != '\n' { return 0 }
  }

  for row in 0..lines {
    test_number = formats.parse_test_number(cell_at(text, @ends, row * width + layout.test_column))
      else return @ends[row * width] + 1
    value = formats.parse_number(cell_at(text, @ends, row * width + layout.value_column))
      else return @ends[row * width] + 1
    batch.add(test_number, value)
  }

  @ends[lines * width] + 1
}
