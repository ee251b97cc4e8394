// The limits compiled into a table that's sorted by test number. Every kind of bound becomes an
// inclusive one, so checking a reading takes two comparisons and no case analysis.
import cpu/simd
import ./limits { Batch, Bound, Limit, TestNumber, Verdict }

const infinity = F64.infinity()

// A block's searches run side by side, which hides the time that each load takes. Smaller blocks
// were slower on clustered test numbers, and larger ones were no faster.
const block_size = 64

// Each row has a test number, and the least and the greatest reading that pass.
pub type Table {
  test_numbers: List<TestNumber>,
  lowest: List<F64>,
  highest: List<F64>,
  directory: Directory,
} where lowest.size == test_numbers.size, highest.size == test_numbers.size

// Narrows the search for a test to a few rows, and for evenly spaced test numbers to just one.
// A test's bucket is `(test_number - base) >> shift`. If it has a row, that's among the `window`
// rows that begin at `first_rows[bucket]`.
type Directory { base: TestNumber, shift: Shift, first_rows: List<u32>, window: Size }
type Shift = Int where 0 <= it < 32

// At four bytes a bucket, the directory still fits in a core's own cache.
const max_bucket_bits = 16

fn Directory.new(sorted: [TestNumber]) -> Directory {
  base = sorted.first() else return Directory { base: 0, shift: 0, first_rows: [], window: 0 }
  span = sorted[sorted.size - 1] - base

  // This allows 8 to 16 buckets for each row, so that uneven gaps seldom put two rows in one.
  bucket_bits = min(sorted.size.bit_width() + 3, max_bucket_bits)
  shift = Shift(max(span.bit_width() - bucket_bits, 0))

  var first_rows = List<u32>(), window = 1
  first_rows.reserve(Int(span >> shift) + 1)
  for row, test_number in sorted {
    bucket = Int((test_number - base) >> shift)
    first_rows.grow_to(bucket + 1, u32(row))
    window = max(window, row - first_rows[bucket] + 1)
  }

  Directory { base, shift, first_rows, window }
}

// Returns the last number that a bound lets through, where `outward` is the infinity on its side.
// If it lets none through, that's not-a-number, with which every comparison is false.
fn last_passing(bound: Bound, outward: F64) -> F64 {
  claim every value: F64 {
    if outward == -infinity and not value.is_nan() {
      (value >= result) == limits.meets_low(bound, value)
    }
  }

  claim every value: F64 {
    if outward == infinity and not value.is_nan() {
      (value <= result) == limits.meets_high(bound, value)
    }
  }

  match bound {
    :missing => outward
    :inclusive(threshold) => threshold
    :exclusive(threshold) if threshold == -outward => F64.nan()
    :exclusive(threshold) => threshold.nextafter(-outward)
  }
}

pub fn compile(listed: [Limit]) -> Table {
  var rows = listed.sorted_by(limit => limit.test_number)

  // The sort is stable, so this keeps each test's first limit, which the naive lookup would find.
  rows.dedup_by(limit => limit.test_number)

  // A test with neither bound gets no row, which makes its readings unknown.
  rows.retain(limit => limit.has_bound())

  test_numbers = rows.map(limit => limit.test_number)
  Table {
    directory: Directory(test_numbers),
    test_numbers,
    lowest: rows.map(limit => last_passing(limit.low, -infinity)),
    highest: rows.map(limit => last_passing(limit.high, infinity)),
  }
}

// Returns each test's row, or some other row for a test that has none. It's a binary search in
// which every test takes the same number of steps, so nothing branches on the data.
inline fn Table.find_rows<n>(self, wanted: [TestNumber]) -> [u32; n] {
  require wanted.size == n

  test_numbers = @test_numbers[..]
  first_rows = @directory.first_rows[..]
  last_row = u32(test_numbers.size - 1)
  last_bucket = u32(first_rows.size - 1)

  // A test number outside the table's range goes to the last bucket, by wrapping if it's below.
  var rows = [u32(0); n]
  for k in 0..n {
    rows[k] = first_rows[min((wanted[k] -% @directory.base) >> @directory.shift, last_bucket)]
  }

  var window = @directory.window
  while window > 1 {
    half = u32(window / 2)
    last_start = last_row - half
    for k in 0..n {
      // A window may reach past the end of the table, so stop at the last row.
      middle = min(rows[k], last_start) + half
      rows[k] = if test_numbers[middle] <= wanted[k] { middle } else { rows[k] }
    }

    window -= half
  }

  rows
}

// Variants aren't vectorized, so a block's verdicts are first worked out as these codes.
const pass_code = u8(Int(Verdict.pass))
const too_low_code = u8(Int(Verdict.too_low))
const too_high_code = u8(Int(Verdict.too_high))
const not_a_number_code = u8(Int(Verdict.not_a_number))
const unknown_code = u8(Int(Verdict.unknown))

inline fn Table.check_block<n>(
  self,
  wanted: [TestNumber],
  values: [F64],
  edit verdicts: [Verdict],
) {
  require wanted.size == n, values.size == n, verdicts.size == n

  rows = @find_rows<n>(wanted)
  test_numbers = @test_numbers[..]
  last_row = u32(test_numbers.size - 1)

  // Every row is in range already. The `min` shows that to the compiler, as a gather needs.
  var found = [u32(0); n], lowest = [0.0; n], highest = [0.0; n]
  for k in 0..n { found[k] = test_numbers[min(rows[k], last_row)] }
  for k in 0..n {
    lowest[k] = @lowest[rows[k]]
    highest[k] = @highest[rows[k]]
  }

  // Each line overrides those above it.
  var codes = [u8(0); n]
  for k in 0..n {
    var code = if values[k] <= highest[k] { pass_code } else { too_high_code }
    code = if values[k] >= lowest[k] { code } else { too_low_code }
    code = if values[k].is_nan() { not_a_number_code } else { code }
    codes[k] = if found[k] == wanted[k] { code } else { unknown_code }
  }

  for k in 0..n { verdicts[k] = Verdict.all[codes[k]] }
}

pub simd fn Table.check(self, batch: Batch) -> List<Verdict> {
  simd.enable_gathers()

  var verdicts = List.filled(batch.size(), Verdict.unknown), at: Size = 0
  if @test_numbers.is_empty() { return verdicts }

  while at + block_size <= batch.size() {
    end = at + block_size
    @check_block<block_size>(
      batch.test_numbers[at..end],
      batch.values[at..end],
      edit verdicts[at..end],
    )
    at = end
  }

  for i in at..batch.size() {
    @check_block<1>(batch.test_numbers[i..i + 1], batch.values[i..i + 1], edit verdicts[i..i + 1])
  }

  verdicts
}

// The table's two steps as one call, to state the rule that it has to meet.
pub fn compile_and_check(listed: [Limit], batch: Batch) -> List<Verdict> {
  tested claim result == limits.check_naively(listed, batch)

  compile(listed).check(batch)
}
