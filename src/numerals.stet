// Converts the usual ways of writing a number with no branches or loops, so that a loop over many
// cells becomes vector code. What it can't convert exactly it declines, for the caller to parse.
//
// A word is eight bytes of text, with the last in its top byte. A cell is given as the words that
// end where it does, so they may begin with bytes from before it.

const each_byte: u64 = 0x0101_0101_0101_0101

// After `cell_bytes`, a digit is its own value, and these are the other characters of a number.
const point = u64('.' ^ '0')
const minus = u64('-' ^ '0')
const plus = u64('+' ^ '0')
const letter_e = u64('E' ^ '0')

// These are all the powers of ten that a float holds exactly.
const powers_of_ten: [F64; 23] = [
  1e0, 1e1, 1e2, 1e3, 1e4, 1e5, 1e6, 1e7, 1e8, 1e9, 1e10, 1e11, 1e12, 1e13, 1e14, 1e15, 1e16, 1e17,
  1e18, 1e19, 1e20, 1e21, 1e22,
]

// Keeps the word's last `size` bytes, with leading zeros before them.
inline fn cell_bytes(word: u64, size: Int) -> u64 {
  before = if size >= 8 { 0 } else { u64.max_value() >> (8 * max(size, 0)) }
  (word ^ (each_byte * '0')) & ~before
}

// Returns zero if every byte is a digit.
inline fn non_digits(word: u64) -> u64 {
  ((word +% each_byte * (0x80 - 10)) | word) & (each_byte * 0x80)
}

// Joins neighboring digits into pairs, then fours, and then one number.
inline fn eight_digits(word: u64) -> u64 {
  pairs = (word *% 10 +% (word >> 8)) & 0x00ff_00ff_00ff_00ff
  fours = (pairs *% 100 +% (pairs >> 16)) & 0x0000_ffff_0000_ffff
  (fours & 0xffff) * 10_000 + (fours >> 32)
}

// Returns a mask of the bytes up to and including the first point, or zero if there's none.
inline fn through_point(word: u64) -> u64 {
  differences = word ^ (each_byte * point)
  points = (differences -% each_byte) & ~differences & (each_byte * 0x80)
  if points == 0 { 0 } else { points ^ (points -% 1) }
}

pub const declined = u32.max_value()

// Converts a cell of one to eight digits, and returns `declined` for any other.
pub inline fn whole_number(last: u64, size: i32) -> u32 {
  digits = cell_bytes(last, size)
  if (non_digits(digits) == 0) & (size >= 1) & (size <= 8) {
    u32.wrap(eight_digits(digits))
  } else {
    declined
  }
}

// Converts a cell such as `-1.25e-03`, of up to 16 bytes after any sign, and with no more than two
// digits in its exponent. `first` is its first byte. Returns not-a-number if it declines.
pub inline fn decimal_number(first: u8, before_last: u64, last: u64, cell_size: i32) -> F64 {
  size = Int(cell_size) - Int((first == '-') | (first == '+'))
  var high = cell_bytes(before_last, size - 8), low = cell_bytes(last, size)

  // Of a number's characters, only the exponent's letter has the bit 0x40.
  var exponent_bits: Int = if low & (0x40 << 48) != 0 { 16 } else { 0 }
  exponent_bits = if low & (0x40 << 40) != 0 { 24 } else { exponent_bits }
  exponent_bits = if low & (0x40 << 32) != 0 { 32 } else { exponent_bits }
  suffix = (low >> 32) >> (32 - exponent_bits)
  sign = (suffix >> 8) & 0xff
  has_sign = (sign == minus) | (sign == plus)
  digit_bits = exponent_bits - if has_sign { 16 } else { 8 }
  ones = if exponent_bits == 0 { 0 } else { low >> 56 }
  tens = if digit_bits == 16 { (low >> 48) & 0xff } else { 0 }
  magnitude = Int(tens * 10 + ones)
  exponent = if sign == minus { -magnitude } else { magnitude }
  has_good_exponent = (exponent_bits == 0)
    | ((suffix & 0xff | 0x20 == letter_e) & (digit_bits <= 16) & (max(tens, ones) <= 9))

  // Drop the exponent, and then close up the digits before the point.
  low = (low <<% exponent_bits) | ((high >> 32) >> (32 - exponent_bits))
  high = high <<% exponent_bits
  low_moves = through_point(low)
  high_moves = if low_moves != 0 { u64.max_value() } else { through_point(high) }
  low = (low & ~low_moves) | (((low <<% 8) | (high >> 56)) & low_moves)
  high = (high & ~high_moves) | ((high <<% 8) & high_moves)
  moved = Int((((low_moves & each_byte) + (high_moves & each_byte)) *% each_byte) >> 56)
  scale = exponent - if moved == 0 { 0 } else { 16 - moved }
  digit_count = size - (exponent_bits >> 3) - Int(moved != 0)

  // With a point or an exponent there are at most 15 digits, which a float holds exactly. So only
  // one step rounds, which gives the nearest float.
  digits = F64(i32.wrap(eight_digits(high))) * 1e8 + F64(i32.wrap(eight_digits(low)))
  power = powers_of_ten[min(scale.abs(), 22)]
  value = if scale < 0 { digits / power } else { digits * power }

  is_exact = has_good_exponent
    & (non_digits(high) | non_digits(low) == 0)
    & (size <= 16)
    & (digit_count >= 1)
    & (scale.abs() <= 22)
  if not is_exact { F64.nan() } else if first == '-' { -value } else { value }
}
