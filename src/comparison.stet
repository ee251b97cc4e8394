// Compares the two checkers' verdicts, and words the result.
import masks
import unicode
import ./limits { Batch, TestNumber, Verdict }

// Returns the positions at which the verdicts differ.
fn find_differences(naive: [Verdict], compiled: [Verdict]) -> List<Int> {
  require naive.size == compiled.size

  claim every i in 0..naive.size { result.has(i) == (naive[i] != compiled[i]) }
  claim every i in result { 0 <= i < naive.size }

  var positions = List<Int>()
  if naive == compiled { return positions }
  for i in 0..naive.size {
    if naive[i] != compiled[i] { positions.push(i) }
  }

  positions
}

// Returns the positions of the readings that didn't pass. They're usually few, so only they are
// counted one by one.
simd fn find_not_passed(verdicts: [Verdict]) -> List<Int> {
  var positions = List<Int>(), at: Size = 0
  while at + 64 <= verdicts.size {
    var found = masks.bitmask_x64(k => verdicts[at + k] != :pass)
    while found != 0 {
      positions.push(at + masks.first_set_bit(found))
      found = masks.clear_first_set_bit(found)
    }

    at += 64
  }

  for i in at..verdicts.size {
    if verdicts[i] != :pass { positions.push(i) }
  }

  positions
}

// What both checkers made of one reading.
pub data Outcome {
  line: Int,
  value: F64,
  test_number: TestNumber,
  naive: Verdict,
  compiled: Verdict,
}

pub fn Outcome.describe(self) -> Text {
  reading = "test {@test_number}, value {@value}"
  if @naive == @compiled { return "{reading}: {@naive.name}" }
  "{reading}: DIFFERS, naive says {@naive.name}, compiled says {@compiled.name}"
}

// All that the report needs from some readings, so that they don't have to be kept.
// - `shown` has the readings on which the checkers differ, or with `shows_all`, every reading.
// - `by_verdict` counts the naive lookup's verdicts, in `Verdict.all`'s order.
pub type Findings {
  pub readonly shows_all: Bool,
  pub readonly shown: List<Outcome> = [],
  by_verdict: [Int; Verdict.all.size] = [0; Verdict.all.size],
  pub readonly differences: Int = 0,
}

pub fn Findings.new(shows_all: Bool) -> Findings { Findings { shows_all } }

pub fn Findings.readings(self) -> Int { @by_verdict.sum() }

// `line_of` gives the line of the reading at a position in the batch. `on_unknown` is called for
// each unknown reading.
pub fn Findings.add(
  edit self,
  batch: Batch,
  naive: [Verdict],
  compiled: [Verdict],
  line_of: fn(Int) -> Int,
  on_unknown: fn(TestNumber),
) {
  differences = find_differences(naive, compiled)
  @differences += differences.size

  not_passed = find_not_passed(naive)
  @by_verdict[Int(Verdict.pass)] += naive.size - not_passed.size
  for at in not_passed {
    @by_verdict[Int(naive[at])] += 1
    if naive[at] is :unknown { on_unknown(batch.test_numbers[at]) }
  }

  positions = if @shows_all { List.filled_by(batch.size(), at => at) } else { differences }
  for at in positions {
    @shown.push(Outcome {
      line: line_of(at),
      value: batch.values[at],
      test_number: batch.test_numbers[at],
      naive: naive[at],
      compiled: compiled[at],
    })
  }
}

// Adds the findings for a later part of the file, which has `lines_before` lines before it.
pub fn Findings.append(edit self, later: Findings, lines_before: Int) {
  for outcome in later.shown {
    @shown.push(Outcome { ..outcome, line: lines_before + outcome.line })
  }

  for i, count in later.by_verdict { @by_verdict[i] += count }
  @differences += later.differences
}

// A row of the report's table.
pub data Tally { name: Text, readings: Int, by_verdict: List<Int>, differences: Int }

pub fn Findings.tally(self, name: Str) -> Tally {
  Tally { name, readings: @readings(), by_verdict: copy @by_verdict[..], differences: @differences }
}

pub fn tally_table(tallies: [Tally]) -> Text {
  var header: List<Text> = ["", "readings"]
  for verdict in Verdict.all { header.push(verdict.name) }
  header.push("differ")

  var rows: List<List<Text>> = [header]
  for tally in tallies {
    counts = [tally.readings] + tally.by_verdict + [tally.differences]
    rows.push([tally.name] + counts.map(count => count.with_commas()))
  }

  var alignments = List.filled(header.size, unicode.Align.right)
  alignments[0] = :left
  unicode.format_table(rows, alignments)
}

// Counts the readings of each test that has no limits.
pub type UnknownTests { readings: Map<TestNumber, Int> }

pub fn UnknownTests.new() -> UnknownTests { UnknownTests { readings: Map() } }

pub fn UnknownTests.add(edit self, test_number: TestNumber) { @readings.increment(test_number) }

pub fn UnknownTests.append(edit self, other: UnknownTests) {
  for test_number, count in other.readings { @readings.get_or_insert(test_number, 0) += count }
}

pub fn UnknownTests.lines(self) -> List<Text> {
  @readings.entry_list().sorted_by(entry => entry.key).map(entry => {
    "Test {entry.key} has no limits: {entry.value.with_noun("reading", "readings")} unknown."
  })
}

pub fn conclusion(differences: Int) -> Text {
  if differences == 0 {
    return "IDENTICAL: the two checkers gave the same verdict on every reading."
  }

  "DIFFERENT: the checkers disagree on {differences.with_noun("reading", "readings")}."
    + " Keep the compiled table off the line."
}
