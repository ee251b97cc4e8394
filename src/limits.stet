// What a limit means, and the naive lookup. This is the reference that a faster checker has to
// match, so it's kept as plain as possible.

pub type TestNumber = u32

// A bound may be infinite, but comparing a reading with not-a-number would mean nothing.
pub type Threshold = F64 where not it.is_nan()

pub type Bound = missing | inclusive(Threshold) | exclusive(Threshold)
pub data Limit { test_number: TestNumber, low: Bound, high: Bound }

pub type Verdict = pass | too_low | too_high | not_a_number | unknown

// Readings, as one list for each column, so that a checker can load several at once.
pub type Batch { pub readonly test_numbers: List<TestNumber>, pub readonly values: List<F64> }
  where test_numbers.size == values.size

pub fn Batch.new() -> Batch { Batch { test_numbers: [], values: [] } }

pub fn Batch.size(self) -> Size { @values.size }

pub fn Batch.add(edit self, test_number: TestNumber, value: F64) {
  @test_numbers.push(test_number)
  @values.push(value)
}

pub fn Batch.extend(edit self, test_numbers: [TestNumber], values: [F64]) {
  require test_numbers.size == values.size

  @test_numbers.extend(test_numbers)
  @values.extend(values)
}

pub fn Batch.clear(edit self) {
  @test_numbers.clear()
  @values.clear()
}

pub fn Limit.has_bound(self) -> Bool { @low is not :missing or @high is not :missing }

pub fn Limit.has_bound_at(self, value: F64) -> Bool {
  [@low, @high].any(bound => bound is :inclusive(at) | :exclusive(at) and value == at)
}

pub spec fn has_no_repeats(listed: [Limit]) -> Bool {
  every j in 0..listed.size {
    every i in 0..j { listed[i].test_number != listed[j].test_number }
  }
}

pub spec fn meets_low(bound: Bound, value: F64) -> Bool {
  match bound {
    :missing => true
    :inclusive(low) => value >= low
    :exclusive(low) => value > low
  }
}

pub spec fn meets_high(bound: Bound, value: F64) -> Bool {
  match bound {
    :missing => true
    :inclusive(high) => value <= high
    :exclusive(high) => value < high
  }
}

pub fn Limit.judge(self, value: F64) -> Verdict {
  claim (result == :unknown) == (@low is :missing and @high is :missing)
  claim (result == :not_a_number) == (@has_bound() and value.is_nan())
  claim (result == :pass)
    == (@has_bound() and not value.is_nan() and meets_low(@low, value) and meets_high(@high, value))

  // A failure names a bound that the reading really breaks, which a missing one never is.
  claim if result == :too_low { not meets_low(@low, value) }
  claim if result == :too_high { not meets_high(@high, value) }

  // Nothing on an exclusive bound gets through.
  claim if @low is :exclusive(low) and value == low { result == :too_low }
  claim if @high is :exclusive(high) and value == high { result is :too_low | :too_high }

  if not @has_bound() { return :unknown }
  if value.is_nan() { return :not_a_number }

  is_too_low = match @low {
    :missing => false
    :inclusive(low) => value < low
    :exclusive(low) => value <= low
  }

  is_too_high = match @high {
    :missing => false
    :inclusive(high) => value > high
    :exclusive(high) => value >= high
  }

  if is_too_low { :too_low } else if is_too_high { :too_high } else { :pass }
}

// The naive lookup of one reading, which searches the limits from the top as the old checker did.
pub fn look_up(limits: [Limit], test_number: TestNumber, value: F64) -> Verdict {
  claim if value.is_nan() { result != :pass }
  claim if not limits.any(limit => limit.test_number == test_number) { result == :unknown }

  // The first limit for the reading's own test decides.
  claim every i, limit in limits {
    if limit.test_number == test_number
        and (every j in 0..i { limits[j].test_number != test_number }) {
      result == limit.judge(value)
    }
  }

  for limit in limits {
    if limit.test_number == test_number { return limit.judge(value) }
  }

  :unknown
}

// The naive lookup of a batch. This is what the report's `naive` row times.
pub fn check_naively(limits: [Limit], batch: Batch) -> List<Verdict> {
  claim result.size == batch.size()
  claim every i, verdict in result {
    verdict == look_up(limits, batch.test_numbers[i], batch.values[i])
  }

  List.filled_by(batch.size(), i => look_up(limits, batch.test_numbers[i], batch.values[i]))
}
