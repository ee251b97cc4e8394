// The limits compiled into a table that's sorted by test number. Every kind of bound becomes an
// inclusive one, so checking a reading takes two comparisons and no case analysis.
import ./limits { Batch, Bound, Limit, TestNumber, Verdict }

const infinity = F64.infinity()

// Each row has a test number, and the least and the greatest reading that pass.
pub type Table { test_numbers: List<TestNumber>, lowest: List<F64>, highest: List<F64> }
  where lowest.size == test_numbers.size, highest.size == test_numbers.size

// Returns the last number that a bound lets through, where `outward` is the infinity on its side.
// If it lets none through, that's not-a-number, with which every comparison is false.
fn last_passing(bound: Bound, outward: F64) -> F64 {
  match bound {
    :missing => outward
    :inclusive(threshold) => threshold
    :exclusive(threshold) if threshold == -outward => F64.nan()
    :exclusive(threshold) => threshold.nextafter(-outward)
  }
}

pub fn compile(listed: [Limit]) -> Table {
  var rows = listed.sorted_by(limit => limit.test_number)

  // The sort is stable, so this keeps each test's first limit, which the naive lookup would find.
  rows.dedup_by(limit => limit.test_number)

  // A test with neither bound gets no row, which makes its readings unknown.
  rows.retain(limit => limit.has_bound())

  Table {
    test_numbers: rows.map(limit => limit.test_number),
    lowest: rows.map(limit => last_passing(limit.low, -infinity)),
    highest: rows.map(limit => last_passing(limit.high, infinity)),
  }
}

pub fn Table.check(self, batch: Batch) -> List<Verdict> {
  List.filled_by(batch.size(), i => {
    test_number = batch.test_numbers[i]
    value = batch.values[i]
    row = @test_numbers.partition_point(number => number < test_number)
    if @test_numbers.get(row) != test_number { return Verdict.unknown }
    if value.is_nan() { return :not_a_number }
    if not (value >= @lowest[row]) { return :too_low }
    if value <= @highest[row] { :pass } else { :too_high }
  })
}

// The table's two steps as one call, to state the rule that it has to meet.
pub fn compile_and_check(listed: [Limit], batch: Batch) -> List<Verdict> {
  tested claim result == limits.check_naively(listed, batch)

  compile(listed).check(batch)
}
