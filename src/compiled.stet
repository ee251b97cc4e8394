// The limits compiled into a table that's sorted by test number. Every kind of bound becomes an
// inclusive one, so checking a reading takes two comparisons and no case analysis.
import cpu/simd
import ./limits { Batch, Bound, Limit, TestNumber, Verdict }

const infinity = F64.infinity()

// A block's searches run side by side, which hides the time that each load takes. Smaller blocks
// were slower on clustered test numbers, and larger ones were no faster.
const block_size = 64

// Each row has a test number, and the least and the greatest reading that pass.
pub type Table {
  test_numbers: List<TestNumber>,
  lowest: List<F64>,
  highest: List<F64>,
  directory: Directory,
} where lowest.size == test_numbers.size, highest.size == test_numbers.size
  // The search can find every row, and can't leave the table.
  claim is_ascending(@test_numbers)
  claim every row, test_number in @test_numbers { @directory.leads_to(test_number, row) }
  claim every first in @directory.first_rows { first < @test_numbers.size }
  claim @directory.window <= @test_numbers.size <= 1 << 32, @directory.first_rows.size <= 1 << 32

// What the table says about a reading. `compile` makes this the naive lookup's verdict, and
// `Table.check` works it out.
pub spec fn Table.verdict(self, test_number: TestNumber, value: F64) -> Verdict {
  row = @test_numbers.find(test_number) else return :unknown
  verdict_between(@lowest[row], @highest[row], value)
}

spec fn verdict_between(lowest: F64, highest: F64, value: F64) -> Verdict {
  if value.is_nan() { return :not_a_number }
  if not (value >= lowest) { return :too_low }
  if value <= highest { :pass } else { :too_high }
}

// Narrows the search for a test to a few rows, and for evenly spaced test numbers to just one.
// A test's bucket is `(test_number - base) >> shift`. If it has a row, that's among the `window`
// rows that begin at `first_rows[bucket]`.
type Directory { base: TestNumber, shift: Shift, first_rows: List<u32>, window: Size }
type Shift = Int where 0 <= it < 32

// At four bytes a bucket, the directory still fits in a core's own cache.
const max_bucket_bits = 16

spec fn is_ascending(test_numbers: [TestNumber]) -> Bool {
  every j in 0..test_numbers.size {
    every i in 0..j { test_numbers[i] < test_numbers[j] }
  }
}

// True if a search for this test begins with a window that has this row in it.
spec fn Directory.leads_to(self, test_number: TestNumber, row: Int) -> Bool {
  test_number >= @base
    and @first_rows.get((test_number - @base) >> @shift) is some(first)
    and first <= row < first + @window
}

fn Directory.new(sorted: [TestNumber]) -> Directory {
  proved require is_ascending(sorted)

  claim every row, test_number in sorted { result.leads_to(test_number, row) }
  claim every first in result.first_rows { first < sorted.size }
  claim result.window <= sorted.size <= 1 << 32, result.first_rows.size <= 1 << 32

  base = sorted.first() else return Directory { base: 0, shift: 0, first_rows: [], window: 0 }
  span = sorted[sorted.size - 1] - base

  // No row's position is above its test number, so it fits in 32 bits too.
  prove every row in 0..sorted.size { row <= sorted[row] }

  // This allows 8 to 16 buckets for each row, so that uneven gaps seldom put two rows in one.
  bucket_bits = min(sorted.size.bit_width() + 3, max_bucket_bits)
  shift = Shift(max(span.bit_width() - bucket_bits, 0))

  var first_rows = List<u32>(), window = 1
  first_rows.reserve(Int(span >> shift) + 1)
  for row, test_number in sorted {
    invariant 1 <= window <= max(row, 1) and (every first in first_rows { first < row })

    // Each row so far is within a window of its bucket's first.
    invariant every i in 0..row {
      first_rows.get((sorted[i] - base) >> shift) is some(first) and first <= i < first + window
    }

    bucket = Int((test_number - base) >> shift)
    first_rows.grow_to(bucket + 1, u32(row))
    window = max(window, row - first_rows[bucket] + 1)
  }

  Directory { base, shift, first_rows, window }
}

// Returns the last number that a bound lets through, where `outward` is the infinity on its side.
// If it lets none through, that's not-a-number, with which every comparison is false.
fn last_passing(bound: Bound, outward: F64) -> F64 {
  claim every value: F64 {
    if outward == -infinity and not value.is_nan() {
      (value >= result) == limits.meets_low(bound, value)
    }
  }

  claim every value: F64 {
    if outward == infinity and not value.is_nan() {
      (value <= result) == limits.meets_high(bound, value)
    }
  }

  match bound {
    :missing => outward
    :inclusive(threshold) => threshold
    :exclusive(threshold) if threshold == -outward => F64.nan()
    :exclusive(threshold) => threshold.nextafter(-outward)
  }
}

// Returns each test's first limit, which the naive lookup would find, in order of test number.
fn first_limits(listed: [Limit]) -> List<Limit> {
  claim every j in 0..result.size {
    every i in 0..j { result[i].test_number < result[j].test_number }
  }

  claim every limit in listed {
    any row in result { row.test_number == limit.test_number }
  }

  claim every row in result {
    identical(listed.first_where(limit => limit.test_number == row.test_number), some(row))
  }

  // The sort is stable, so each test's first limit is still its first.
  var rows = listed.sorted_by(limit => limit.test_number)
  rows.dedup_by(limit => limit.test_number)
  rows
}

// Returns the limits that get a row. A test with neither bound doesn't, which makes its readings
// unknown.
fn deciding_limits(listed: [Limit]) -> List<Limit> {
  claim every j in 0..result.size {
    every i in 0..j { result[i].test_number < result[j].test_number }
  }

  claim every row in result { row.has_bound() }
  claim every row in result {
    every value: F64 {
      limits.look_up(listed, row.test_number, value) == row.judge(value)
    }
  }

  claim every test_number: TestNumber {
    every value: F64 {
      limits.look_up(listed, test_number, value) == :unknown
        or any row in result { row.test_number == test_number }
    }
  }

  var rows = first_limits(listed)
  rows.retain(limit => limit.has_bound())
  rows
}

pub fn compile(listed: [Limit]) -> Table {
  claim never panics
  claim terminates
  claim every test_number: TestNumber {
    every value: F64 {
      result.verdict(test_number, value) == limits.look_up(listed, test_number, value)
    }
  }

  rows = deciding_limits(listed)
  test_numbers = rows.map(limit => limit.test_number)
  lowest = rows.map(limit => last_passing(limit.low, -infinity))
  highest = rows.map(limit => last_passing(limit.high, infinity))

  // A row's two numbers give the verdicts that its limit does.
  prove every i, row in rows {
    every value: F64 {
      verdict_between(lowest[i], highest[i], value) == row.judge(value)
    }
  }

  Table { directory: Directory(test_numbers), test_numbers, lowest, highest }
}

// True if `first` is a row, and any row for the wanted test is among the `window` that begin there.
spec fn is_in_window(
  test_numbers: [TestNumber],
  wanted: TestNumber,
  first: Int,
  window: Int,
) -> Bool {
  first < test_numbers.size and every row, test_number in test_numbers {
    if test_number == wanted { first <= row < first + window }
  }
}

// Returns each test's row, or some other row for a test that has none. It's a binary search in
// which every test takes the same number of steps, so nothing branches on the data.
inline fn Table.find_rows<n>(self, wanted: [TestNumber]) -> [u32; n] {
  require wanted.size == n

  claim every k in 0..n { result[k] < @test_numbers.size }
  claim every k in 0..n {
    every row, test_number in @test_numbers {
      if test_number == wanted[k] { result[k] == row }
    }
  }

  test_numbers = @test_numbers[..]
  first_rows = @directory.first_rows[..]
  last_row = u32(test_numbers.size - 1)
  last_bucket = u32(first_rows.size - 1)

  // A test number outside the table's range goes to the last bucket, by wrapping if it's below.
  var rows = [u32(0); n]
  for k in 0..n {
    invariant every j in 0..k {
      is_in_window(test_numbers, wanted[j], rows[j], @directory.window)
    }

    rows[k] = first_rows[min((wanted[k] -% @directory.base) >> @directory.shift, last_bucket)]
  }

  var window = @directory.window
  while window > 1 {
    invariant every j in 0..n { is_in_window(test_numbers, wanted[j], rows[j], window) }

    half = u32(window / 2)
    last_start = last_row - half
    for k in 0..n {
      invariant every j in 0..k {
        is_in_window(test_numbers, wanted[j], rows[j], window - half)
      }

      invariant every j in k..n { is_in_window(test_numbers, wanted[j], rows[j], window) }

      // A window may reach past the end of the table, so stop at the last row.
      middle = min(rows[k], last_start) + half
      rows[k] = if test_numbers[middle] <= wanted[k] { middle } else { rows[k] }
    }

    window -= half
  }

  rows
}

// Variants aren't vectorized, so a block's verdicts are first worked out as these codes.
const pass_code = u8(Int(Verdict.pass))
const too_low_code = u8(Int(Verdict.too_low))
const too_high_code = u8(Int(Verdict.too_high))
const not_a_number_code = u8(Int(Verdict.not_a_number))
const unknown_code = u8(Int(Verdict.unknown))

inline fn Table.check_block<n>(
  self,
  wanted: [TestNumber],
  values: [F64],
  edit verdicts: [Verdict],
) {
  require wanted.size == n, values.size == n, verdicts.size == n

  claim every k in 0..n { verdicts[k] == @verdict(wanted[k], values[k]) }

  rows = @find_rows<n>(wanted)
  test_numbers = @test_numbers[..]
  last_row = u32(test_numbers.size - 1)

  // Every row is in range already. The `min` shows that to the compiler, as a gather needs.
  var found = [u32(0); n], lowest = [0.0; n], highest = [0.0; n]
  for k in 0..n { found[k] = test_numbers[min(rows[k], last_row)] }
  for k in 0..n {
    lowest[k] = @lowest[rows[k]]
    highest[k] = @highest[rows[k]]
  }

  // Each line overrides those above it.
  var codes = [u8(0); n]
  for k in 0..n {
    var code = if values[k] <= highest[k] { pass_code } else { too_high_code }
    code = if values[k] >= lowest[k] { code } else { too_low_code }
    code = if values[k].is_nan() { not_a_number_code } else { code }
    codes[k] = if found[k] == wanted[k] { code } else { unknown_code }
  }

  for k in 0..n { verdicts[k] = Verdict.all[codes[k]] }
}

pub simd fn Table.check(self, batch: Batch) -> List<Verdict> {
  claim never panics
  claim terminates
  claim result.size == batch.size()
  claim every i, verdict in result { verdict == @verdict(batch.test_numbers[i], batch.values[i]) }

  simd.enable_gathers()

  var verdicts = List.filled(batch.size(), Verdict.unknown), at: Size = 0
  if @test_numbers.is_empty() { return verdicts }

  while at + block_size <= batch.size() {
    invariant every i in 0..at {
      verdicts[i] == @verdict(batch.test_numbers[i], batch.values[i])
    }

    end = at + block_size
    @check_block<block_size>(
      batch.test_numbers[at..end],
      batch.values[at..end],
      edit verdicts[at..end],
    )
    at = end
  }

  for i in at..batch.size() {
    invariant every j in 0..i {
      verdicts[j] == @verdict(batch.test_numbers[j], batch.values[j])
    }

    @check_block<1>(batch.test_numbers[i..i + 1], batch.values[i..i + 1], edit verdicts[i..i + 1])
  }

  verdicts
}

// The main rule, which follows from the claims of `compile` and `Table.check`.
pub proof fn matches_naive_lookup(listed: [Limit], batch: Batch) {
  claim compile(listed).check(batch) == limits.check_naively(listed, batch)
}

// What a station relies on, said without the naive lookup. A limits file lists each test once.
pub proof fn keeps_the_rules(listed: [Limit], batch: Batch, at: Size) {
  require at < batch.size()
  require limits.has_no_repeats(listed)

  spec test_number = batch.test_numbers[at]
  spec value = batch.values[at]
  spec verdict = compile(listed).check(batch)[at]

  claim if value.is_nan() { verdict != :pass }
  claim (verdict == :unknown)
    == not listed.any(limit => limit.test_number == test_number and limit.has_bound())
  claim every limit in listed {
    if limit.test_number == test_number {
      (if limit.low is :missing { verdict != :too_low })
        and (if limit.high is :missing { verdict != :too_high })
        and (if limit.low is :exclusive(low) and value == low { verdict != :pass })
        and (if limit.high is :exclusive(high) and value == high { verdict != :pass })
    }
  }
}
