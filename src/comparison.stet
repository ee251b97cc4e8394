// Compares the two checkers' verdicts, and words the result.
part proofs/comparison

import masks
import unicode
import ./limits { Batch, TestNumber, Verdict }

pub spec fn differing(naive: [Verdict], compiled: [Verdict]) -> List<Int> {
  range_list(0, naive.size).filter(i => naive.get(i) != compiled.get(i))
}

// Returns the positions at which the verdicts differ.
fn find_differences(naive: [Verdict], compiled: [Verdict]) -> List<Int> {
  require naive.size == compiled.size

  claim every i in 0..naive.size { result.has(i) == (naive[i] != compiled[i]) }
  claim every i in result { 0 <= i < naive.size }
  claim result == differing(naive, compiled)

  var positions = List<Int>()
  if naive == compiled { return positions }
  for i in 0..naive.size {
    if naive[i] != compiled[i] { positions.push(i) }
  }

  positions
}

// For a function's claims, the number of differences that it has found so far.
pub spec fn differences_found() -> Int {
  find_differences.calls.sum(call => call.result?.size else 0)
}

spec fn not_passed_before(verdicts: [Verdict], end: Int) -> List<Int> {
  range_list(0, end).filter(i => verdicts.get(i) != :pass)
}

// Returns the positions of the readings that didn't pass. They're usually few, so only they are
// counted one by one.
simd fn find_not_passed(verdicts: [Verdict]) -> List<Int> {
  claim result == not_passed_before(verdicts, verdicts.size)

  var positions = List<Int>(), at: Size = 0
  while at + 64 <= verdicts.size {
    invariant positions == not_passed_before(verdicts, at)

    var found = masks.bitmask_x64(k => verdicts[at + k] != :pass)
    spec var from = 0
    while found != 0 {
      invariant 0 <= from <= 64 and positions == not_passed_before(verdicts, at + from)
      invariant every k in 0..64 {
        has_bit(found, k) == (k >= from and verdicts[at + k] != :pass)
      }

      position = at + masks.first_set_bit(found)
      prove every i in at + from..position + 1 { not_passed_before(verdicts, i) == positions }
      positions.push(position)
      spec from = position - at + 1
      found = masks.clear_first_set_bit(found)
    }

    prove every i in at + from..at + 65 { not_passed_before(verdicts, i) == positions }
    at += 64
  }

  for i in at..verdicts.size {
    invariant positions == not_passed_before(verdicts, i)

    if verdicts[i] != :pass { positions.push(i) }
  }

  positions
}

// A count for each verdict, in `Verdict.all`'s order.
type Counts = [Int; Verdict.all.size]

fn count_verdicts(edit counts: Counts, verdicts: [Verdict]) {
  claim every verdict: Verdict {
    counts[Int(verdict)] == (old counts)[Int(verdict)] + verdicts.count_of(verdict)
  }

  not_passed = find_not_passed(verdicts)
  counts[Int(Verdict.pass)] += verdicts.size - not_passed.size
  spec with_passes = counts
  for done, at in not_passed {
    invariant every verdict: Verdict {
      counts[Int(verdict)]
        == with_passes[Int(verdict)] + not_passed[..done].count(i => verdicts.get(i) == verdict)
    }

    counts[Int(verdicts[at])] += 1
  }

  prove every verdict: Verdict {
    not_passed.count(i => verdicts.get(i) == verdict)
      == if verdict == :pass { 0 } else { verdicts.count_of(verdict) }
  } by {
    only_passes_are_left_out(verdicts, verdicts.size, verdict)
  }

  proof only_passes_are_left_out(verdicts, verdicts.size, :pass)
}

// What both checkers made of one reading.
pub data Outcome {
  line: Int,
  value: F64,
  test_number: TestNumber,
  naive: Verdict,
  compiled: Verdict,
}

pub spec fn Outcome.differs(self) -> Bool { @naive != @compiled }

pub fn describe_reading(test_number: TestNumber, value: F64) -> Text {
  // Interpolation leaves out the sign of minus zero.
  sign = if value.bits() == (-0.0).bits() { "-" } else { "" }
  "test {test_number}, value {sign}{value}"
}

pub fn Outcome.describe(self) -> Text {
  reading = describe_reading(@test_number, @value)
  if @naive == @compiled { return "{reading}: {@naive.name}" }
  "{reading}: DIFFERS, naive says {@naive.name}, compiled says {@compiled.name}"
}

// All that the report needs from some readings, so that they don't have to be kept.
// - `shown` has the readings on which the checkers differ, or with `shows_all`, every reading.
// - `by_verdict` counts the naive lookup's verdicts.
pub type Findings {
  pub readonly shows_all: Bool,
  pub readonly shown: List<Outcome> = [],
  by_verdict: Counts = [0; Verdict.all.size],
  pub readonly differences: Int = 0,
}
  // The differences that are counted are the ones that are listed.
  claim @differences == @shown.count(outcome => outcome.differs())

pub fn Findings.new(shows_all: Bool) -> Findings { Findings { shows_all } }

pub spec fn Findings.count(self, verdict: Verdict) -> Int { @by_verdict[Int(verdict)] }

pub spec fn Findings.lists(self, outcome: Outcome) -> Bool {
  any listed in @shown { identical(listed, outcome) }
}

// True if it lists all that `earlier` does, in the same order and ahead of any others.
pub spec fn Findings.begins_with(self, earlier: Findings) -> Bool {
  earlier.shown.size <= @shown.size and identical(@shown[..earlier.shown.size], earlier.shown)
}

pub fn Findings.readings(self) -> Int { @by_verdict.sum() }

pub fn Findings.has_reading_with_limits(self) -> Bool {
  claim result == any verdict: Verdict { verdict != :unknown and @count(verdict) > 0 }

  Verdict.all.any(verdict => verdict != :unknown and @by_verdict[Int(verdict)] > 0)
}

// `line_of` gives the line of the reading at a position in the batch.
pub fn Findings.add(
  edit self,
  batch: Batch,
  naive: [Verdict],
  compiled: [Verdict],
  line_of: fn(Int) -> Int,
) {
  require naive.size == batch.size(), compiled.size == batch.size()

  // Each reading is counted once, under the naive lookup's verdict.
  claim every verdict: Verdict {
    @count(verdict) == (old self).count(verdict) + naive.count_of(verdict)
  }

  // Each difference is counted, and listed after what was there, with its own reading and line.
  spec listed = if old @shows_all {
    range_list(0, batch.size())
  } else {
    differing(naive, compiled)
  }

  claim @differences == old @differences + differing(naive, compiled).size
  claim @shown.size == old @shown.size + listed.size
  claim @begins_with(old self)
  claim every i, at in listed {
    outcome = @shown[old @shown.size + i]
    outcome.line == line_of(at)
      and outcome.test_number == batch.test_numbers[at]
      and identical(outcome.value, batch.values[at])
      and outcome.naive == naive[at]
      and outcome.compiled == compiled[at]
  }

  differences = find_differences(naive, compiled)
  @differences += differences.size

  count_verdicts(edit @by_verdict, naive)

  positions = if @shows_all { List.filled_by(batch.size(), at => at) } else { differences }
  for at in positions {
    @shown.push(Outcome {
      line: line_of(at),
      value: batch.values[at],
      test_number: batch.test_numbers[at],
      naive: naive[at],
      compiled: compiled[at],
    })
  }
}

// Adds the findings for a later part of the file, which has `lines_before` lines before it.
pub fn Findings.append(edit self, later: Findings, lines_before: Int) {
  claim every verdict: Verdict {
    @count(verdict) == (old self).count(verdict) + later.count(verdict)
  }

  claim @differences == old @differences + later.differences
  claim identical(
    @shown,
    old @shown
      + later.shown.map(outcome => Outcome { ..outcome, line: lines_before + outcome.line }),
  )

  for outcome in later.shown {
    @shown.push(Outcome { ..outcome, line: lines_before + outcome.line })
  }

  for i, count in later.by_verdict { @by_verdict[i] += count }
  @differences += later.differences
}

// A row of the report's table.
pub data Tally { name: Text, readings: Int, by_verdict: List<Int>, differences: Int }

pub fn Findings.tally(self, name: Str) -> Tally {
  claim result.by_verdict == Verdict.all.map(verdict => @count(verdict))
  claim result.readings == result.by_verdict.sum()
  claim result.name == name and result.differences == @differences

  Tally { name, readings: @readings(), by_verdict: copy @by_verdict[..], differences: @differences }
}

// Lays out rows that each have a name, and a count under each heading.
pub fn count_table(headings: [Text], rows: [(Text, List<Int>)]) -> Text {
  var cells: List<List<Text>> = [[""] + headings]
  for (name, counts) in rows {
    cells.push([name] + counts.map(count => count.with_commas()))
  }

  var alignments = List.filled(1 + headings.size, unicode.Align.right)
  alignments[0] = :left
  unicode.format_table(cells, alignments)
}

pub fn tally_table(tallies: [Tally]) -> Text {
  var headings: List<Text> = ["readings"]
  for verdict in Verdict.all { headings.push(verdict.name) }
  headings.push("differ")

  count_table(headings, tallies.map(tally => {
    (tally.name, [tally.readings] + tally.by_verdict + [tally.differences])
  }))
}

// Counts the readings of each test that has no limits.
pub type UnknownTests { readings: Map<TestNumber, Int> }

pub fn UnknownTests.new() -> UnknownTests { UnknownTests { readings: Map() } }

pub spec fn UnknownTests.count(self, test_number: TestNumber) -> Int {
  @readings.get(test_number) else 0
}

// How many of the readings at these positions are for this test, and unknown.
pub spec fn unknown_among(
  positions: [Int],
  batch: Batch,
  verdicts: [Verdict],
  test_number: TestNumber,
) -> Int {
  positions.count(at => verdicts.get(at) == :unknown and batch.test_numbers.get(at) == test_number)
}

pub fn UnknownTests.add(edit self, batch: Batch, verdicts: [Verdict]) {
  require verdicts.size == batch.size()

  claim every test_number: TestNumber {
    @count(test_number)
      == (old self).count(test_number)
        + unknown_among(range_list(0, verdicts.size), batch, verdicts, test_number)
  }

  not_passed = find_not_passed(verdicts)
  for done, at in not_passed {
    invariant every test_number: TestNumber {
      @count(test_number)
        == (old self).count(test_number)
          + unknown_among(not_passed[..done], batch, verdicts, test_number)
    }

    if verdicts[at] is :unknown { @readings.get_or_insert(batch.test_numbers[at], 0) += 1 }
  }
}

pub fn UnknownTests.append(edit self, other: UnknownTests) {
  claim every test_number: TestNumber {
    @count(test_number) == (old self).count(test_number) + other.count(test_number)
  }

  for test_number, count in other.readings { @readings.get_or_insert(test_number, 0) += count }
}

pub fn UnknownTests.lines(self) -> List<Text> {
  @readings.entry_list().sorted_by(entry => entry.key).map(entry => {
    "Test {entry.key} has no limits: {entry.value.with_noun("reading", "readings")} unknown."
  })
}
