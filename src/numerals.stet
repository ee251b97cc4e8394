// Converts a column of cells that are written in the usual ways. Each step is a loop over the rows
// with no branches, and with numbers of one width, which makes the best vector code. A cell that
// can't be converted exactly is declined, for the caller to parse.
//
// A word is eight bytes of text, with the last in its top byte. A cell is loaded as the words that
// end where it does, so they may begin with bytes from before it.

pub const max_rows = 256
pub type Row = Int where 0 <= it < max_rows
pub type RowCount = Int where 0 <= it <= max_rows

// The loops run on to a multiple of this many rows, so that they need no scalar ending.
pub const lanes = 16

const each_byte: u64 = 0x0101_0101_0101_0101

type Byte = Int where 0 <= it < 8

spec fn byte_of(word: u64, k: Byte) -> u64 { (word >> (8 * k)) & 0xff }

// Makes each digit its own value, and each of the first `bits / 8` bytes a leading zero.
inline fn digit_values(word: u64, bits: u64) -> u64 {
  claim every k in 0..8 {
    if bits % 8 == 0 {
      byte_of(result, k) == if 8 * k < bits { 0 } else { byte_of(word, k) ^ '0' }
    }
  }

  if bits < 64 { (word ^ (each_byte * '0')) & (u64.max_value() <<% Int(bits)) } else { 0 }
}

// Returns zero if every byte is a digit's value.
inline fn non_digits(word: u64) -> u64 {
  claim (result == 0) == every k in 0..8 { byte_of(word, k) <= 9 }

  ((word +% each_byte * (0x80 - 10)) | word) & (each_byte * 0x80)
}

// Returns a mask of the bytes up to and including the first point, or zero if there's none.
inline fn through_point(word: u64) -> u64 {
  claim (result == 0) == every k in 0..8 { byte_of(word, k) != '.' ^ '0' }
  claim every k in 0..8 {
    if result != 0 {
      byte_of(result, k)
        == if (every j in 0..8 { j >= k or byte_of(word, j) != '.' ^ '0' }) { 0xff } else { 0 }
    }
  }

  differences = word ^ (each_byte * ('.' ^ '0'))
  points = (differences -% each_byte) & ~differences & (each_byte * 0x80)
  if points == 0 { 0 } else { points ^ (points -% 1) }
}

// Eight digits for each row, on their way to being one number.
type Digits {
  bytes: [u8; 8 * max_rows] = [0; 8 * max_rows],
  fours: [u32; 2 * max_rows] = [0; 2 * max_rows],
}

inline fn Digits.join_fours(edit self, rows: RowCount) {
  for i in 0..2 * rows {
    @fours[i] = u32(@bytes[4 * i]) * 1000
      + u32(@bytes[4 * i + 1]) * 100
      + u32(@bytes[4 * i + 2]) * 10
      + u32(@bytes[4 * i + 3])
  }
}

inline fn Digits.number(self, row: Row) -> u32 { @fours[2 * row] *% 10_000 +% @fours[2 * row + 1] }

pub const declined = u32.max_value()

// Converts cells of one to eight digits. Any other cell's value is `declined`.
pub type WholeNumbers {
  words: [u64; max_rows] = [0; max_rows],
  sizes: [u64; max_rows] = [0; max_rows],
  flaws: [u64; max_rows] = [0; max_rows],
  digits: Digits = Digits {},
  pub values: [u32; max_rows] = [0; max_rows],
}

pub fn WholeNumbers.new() -> WholeNumbers { WholeNumbers {} }

pub inline fn WholeNumbers.load(edit self, row: Row, text: [u8], start: Int, end: Int) {
  if end >= 8 and end <= text.size {
    @words[row] = text.load_le64(end - 8)
    @sizes[row] = u64.wrap(end -% start)
  } else {
    @sizes[row] = 0
  }
}

pub inline fn WholeNumbers.convert(edit self, count: RowCount) {
  rows = RowCount(count.round_up(lanes))
  for row in 0..rows {
    word = digit_values(@words[row], (8 -% @sizes[row]) <<% 3)
    @digits.bytes.store_le64(8 * row, word)
    @flaws[row] = non_digits(word) | ((@sizes[row] -% 1) >> 3)
  }

  @digits.join_fours(rows)
  for row in 0..rows {
    @values[row] = if @flaws[row] == 0 { @digits.number(row) } else { declined }
  }
}

// These are all the powers of ten that a float holds exactly.
const powers_of_ten: [F64; 23] = [
  1e0, 1e1, 1e2, 1e3, 1e4, 1e5, 1e6, 1e7, 1e8, 1e9, 1e10, 1e11, 1e12, 1e13, 1e14, 1e15, 1e16, 1e17,
  1e18, 1e19, 1e20, 1e21, 1e22,
]

// An exponent that's out of the table's reach, whatever the number of decimal places.
const no_exponent: i32 = 1000

// Converts cells such as `-1.25e-03`, of up to 16 bytes after any sign, and with no more than two
// digits in the exponent. Any other cell's value is not-a-number.
pub type Decimals {
  first_bytes: [u32; max_rows] = [0; max_rows],
  high_words: [u64; max_rows] = [0; max_rows],
  low_words: [u64; max_rows] = [0; max_rows],
  sizes: [u32; max_rows] = [0; max_rows],
  exponents: [i32; max_rows] = [0; max_rows],
  exponent_bits: [u64; max_rows] = [0; max_rows],
  mantissa_bits: [u64; max_rows] = [0; max_rows],
  places: [u64; max_rows] = [0; max_rows],
  high: Digits = Digits {},
  low: Digits = Digits {},
  pub values: [F64; max_rows] = [0.0; max_rows],
}

pub fn Decimals.new() -> Decimals { Decimals {} }

pub inline fn Decimals.load(edit self, row: Row, text: [u8], start: Int, end: Int) {
  if end >= 16 and end <= text.size {
    @high_words[row] = text.load_le64(end - 16)
    @low_words[row] = text.load_le64(end - 8)
    @first_bytes[row] = text[start]
    @sizes[row] = u32.wrap(end -% start)
  } else {
    @sizes[row] = 0
  }
}

// Reads the exponent, and measures it and the mantissa.
inline fn Decimals.split_exponent(edit self, row: Row) {
  first = @first_bytes[row]
  size = if (first == '-') | (first == '+') { @sizes[row] -% 1 } else { @sizes[row] }
  last_four = u32(@low_words[row] >> 32)

  // Of a number's characters, only the exponent's letter has the bit 0x40. A digit comes before it.
  var exponent_size: u32 = if (last_four & 0x40_0000 != 0) & (size > 2) { 2 } else { 0 }
  exponent_size = if (last_four & 0x4000 != 0) & (size > 3) { 3 } else { exponent_size }
  exponent_size = if (last_four & 0x40 != 0) & (size > 4) { 4 } else { exponent_size }
  suffix = if exponent_size == 0 { 0 } else { last_four >> Int((32 -% (exponent_size <<% 3)) & 31) }
  is_negative = suffix & 0xffdf == 0x2d45
  has_sign = is_negative | (suffix & 0xffdf == 0x2b45)
  digit_count = exponent_size -% if has_sign { 2 } else { 1 }
  ones = (last_four >> 24) -% '0'
  tens = if digit_count == 2 { ((last_four >> 16) & 0xff) -% '0' } else { 0 }
  magnitude = i32.wrap(tens *% 10 +% ones)
  is_valid = (suffix & 0xdf == 'E') & (digit_count <= 2) & (max(tens, ones) <= 9)

  var exponent = if is_negative { 0 -% magnitude } else { magnitude }
  exponent = if is_valid { exponent } else { no_exponent }
  exponent = if exponent_size == 0 { 0 } else { exponent }
  @exponents[row] = if size -% 1 < 16 { exponent } else { no_exponent }
  @exponent_bits[row] = exponent_size <<% 3
  @mantissa_bits[row] = (size -% exponent_size) <<% 3
}

// Lines the mantissa's digits up at the right, with no point, and counts those that came after it.
inline fn Decimals.align_digits(edit self, row: Row) {
  shift = Int(@exponent_bits[row] & 63)
  bits = @mantissa_bits[row]
  high = digit_values(@high_words[row] <<% shift, 128 -% bits)
  low = digit_values(
    (@low_words[row] <<% shift) | ((@high_words[row] >> 1) >> (63 - shift)),
    64 -% min(bits, 64),
  )

  low_moves = through_point(low)
  high_moves = if low_moves != 0 { u64.max_value() } else { through_point(high) }
  low_digits = (low & ~low_moves) | (((low <<% 8) | (high >> 56)) & low_moves)
  high_digits = (high & ~high_moves) | ((high <<% 8) & high_moves)
  @low.bytes.store_le64(8 * row, low_digits)
  @high.bytes.store_le64(8 * row, high_digits)

  // Without a point nothing moves, and the 16 places that this would give count as none.
  places = ((((~low_moves & each_byte) + (~high_moves & each_byte)) *% each_byte) >> 56) & 15
  lone_point = if bits == 8 { low_moves } else { 0 }
  @places[row] = if non_digits(high_digits) | non_digits(low_digits) | lone_point == 0 {
    places
  } else {
    500
  }
}

// With a point or an exponent there are at most 15 digits, which a float holds exactly. So only one
// step rounds, which gives the nearest float.
inline fn Decimals.scale(edit self, row: Row) {
  digits = F64(i32.wrap(@high.number(row))) * 1e8 + F64(i32.wrap(@low.number(row)))
  scale = @exponents[row] -% i32.wrap(@places[row])
  distance = u32.wrap(max(scale, 0 -% scale))
  power = powers_of_ten[min(distance, 22)]
  value = if scale < 0 { digits / power } else { digits * power }
  signed = if @first_bytes[row] == '-' { -value } else { value }
  @values[row] = if distance <= 22 { signed } else { F64.nan() }
}

pub inline fn Decimals.convert(edit self, count: RowCount) {
  rows = RowCount(count.round_up(lanes))
  for row in 0..rows { @split_exponent(row) }
  for row in 0..rows { @align_digits(row) }
  @high.join_fours(rows)
  @low.join_fours(rows)
  for row in 0..rows { @scale(row) }
}
