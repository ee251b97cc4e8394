// Looks at 64 bytes of CSV at once. Each u64 here is a mask, in which bit k stands for byte k.
import masks
import ./byte_order_marks

// A block's masks. The next block needs them too, to know what comes before its first byte.
pub type Block {
  pub readonly lfs: u64 = 0,
  crs: u64 = 0,
  commas: u64 = 0,          // those that end a cell, and so not those in quotes
  gaps: u64 = 0,            // spaces and tabs
  bom_ends: u64 = 0,        // bytes that may be the last of a byte order mark
  leading_hashes: u64 = 0,  // each # that begins a line, or follows one of `bom_ends`
  quotes: u64 = 0,
  quoted: u64 = 0,  // from each opening quote up to, but not including, the one that closes it
}

// Stands for what comes before a text that begins at the start of a line.
pub inline fn Block.line_ending() -> Block { Block { lfs: u64(1) << 63 } }

// Returns the bytes that come just after one in `mask`. `earlier` is that mask in the block before.
inline fn following(mask: u64, earlier: u64) -> u64 { (mask <<% 1) | (earlier >> 63) }

inline fn quoted_bits(quotes: u64, starts_quoted: Bool) -> u64 {
  var bits = quotes ^ u64(Int(starts_quoted))
  for distance in [1, 2, 4, 8, 16, 32] { bits ^= bits <<% distance }
  bits
}

// Unless it `allows_quotes`, no byte counts as quoted.
pub inline fn Block.new(bytes: [u8], previous: Block, allows_quotes: Bool) -> Block {
  require bytes.size == 64

  lfs = masks.bitmask_x64(k => bytes[k] == '\n')
  bom_ends = masks.bitmask_x64(k => bytes[k] == byte_order_marks.utf8_last_byte)
  quotes = masks.bitmask_x64(k => bytes[k] == '"')
  quoted = if allows_quotes { quoted_bits(quotes, previous.quoted >> 63 != 0) } else { 0 }
  Block {
    lfs,
    crs: masks.bitmask_x64(k => bytes[k] == '\r'),
    commas: masks.bitmask_x64(k => bytes[k] == ',') & ~quoted,
    gaps: masks.bitmask_x64(k => (bytes[k] == ' ') | (bytes[k] == '\t')),
    bom_ends,
    leading_hashes: masks.bitmask_x64(k => bytes[k] == '#')
      & following(lfs | bom_ends, previous.lfs | previous.bom_ends),
    quotes,
    quoted,
  }
}

// The bytes that end a cell.
pub inline fn Block.separators(self) -> u64 { @commas | @lfs }

// Each function below finds one kind of line that isn't plain, and returns a byte of each such
// line.

pub inline fn Block.blank_lines(self, previous: Block) -> u64 {
  following(@lfs, previous.lfs) & (@lfs | @crs)
}

// Every line has to end in CR LF if `has_cr`, and else in LF. No other CR is allowed.
pub inline fn Block.wrong_endings(self, previous: Block, has_cr: Bool) -> u64 {
  following(@crs, previous.crs) ^ if has_cr { @lfs } else { 0 }
}

// A line is a note if a space or a tab follows its #. Any other line that begins with # is probably
// one too, unless `rows_have_hashes`.
pub inline fn Block.likely_notes(self, previous: Block, rows_have_hashes: Bool) -> u64 {
  spaced = following(@leading_hashes, previous.leading_hashes) & @gaps
  spaced | if rows_have_hashes { 0 } else { @leading_hashes }
}

inline fn Block.closing_quotes(self) -> u64 { @quotes & ~@quoted }

// If quotes are allowed at all, one has to open at the start of a cell, and close at its end, on
// the same line.
pub inline fn Block.stray_quotes(self, previous: Block, allows_quotes: Bool) -> u64 {
  if not allows_quotes { return @quotes }

  opened_late = @quotes & @quoted & ~following(@separators(), previous.separators())
  closed_early = following(@closing_quotes(), previous.closing_quotes()) & ~(@separators() | @crs)
  left_open = @lfs & @quoted
  opened_late | closed_early | left_open
}
