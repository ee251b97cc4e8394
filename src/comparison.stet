// Compares the two checkers' verdicts, and words the result.
import unicode
import ./limits { Batch, TestNumber, Verdict }

// Returns the positions at which the verdicts differ.
fn find_differences(naive: [Verdict], compiled: [Verdict]) -> List<Int> {
  require naive.size == compiled.size

  claim every i in 0..naive.size { result.has(i) == (naive[i] != compiled[i]) }
  claim every i in result { 0 <= i < naive.size }

  var positions = List<Int>()
  for i in 0..naive.size {
    if naive[i] != compiled[i] { positions.push(i) }
  }

  positions
}

// What both checkers made of one batch.
pub type Outcome {
  pub readonly naive: List<Verdict>,
  compiled: List<Verdict>,
  pub readonly differences: List<Int>,
}

pub fn Outcome.new(take naive: List<Verdict>, take compiled: List<Verdict>) -> Outcome {
  Outcome { differences: find_differences(naive, compiled), naive, compiled }
}

pub fn Outcome.describe(self, batch: Batch, at: Int) -> Text {
  reading = "test {batch.test_numbers[at]}, value {batch.values[at]}"
  if @naive[at] == @compiled[at] { return "{reading}: {@naive[at].name}" }
  "{reading}: DIFFERS, naive says {@naive[at].name}, compiled says {@compiled[at].name}"
}

// A batch's totals. `by_verdict` counts the naive lookup's verdicts, in `Verdict.all`'s order.
pub data Tally { name: Text, readings: Int, by_verdict: List<Int>, differences: Int }

pub fn Outcome.tally(self, name: Str) -> Tally {
  by_verdict = Verdict.all.map(verdict => @naive.count(each => each == verdict))
  Tally { name, readings: @naive.size, by_verdict, differences: @differences.size }
}

pub fn tally_table(tallies: [Tally]) -> Text {
  var header: List<Text> = ["", "readings"]
  for verdict in Verdict.all { header.push(verdict.name) }
  header.push("differ")

  var rows: List<List<Text>> = [header]
  for tally in tallies {
    counts = [tally.readings] + tally.by_verdict + [tally.differences]
    rows.push([tally.name] + counts.map(count => count.with_commas()))
  }

  var alignments = List.filled(header.size, unicode.Align.right)
  alignments[0] = :left
  unicode.format_table(rows, alignments)
}

// Counts the readings of each test that has no limits.
pub type UnknownTests { readings: Map<TestNumber, Int> }

pub fn UnknownTests.new() -> UnknownTests { UnknownTests { readings: Map() } }

pub fn UnknownTests.add(edit self, batch: Batch, verdicts: [Verdict]) {
  for i, verdict in verdicts {
    if verdict is :unknown { @readings.increment(batch.test_numbers[i]) }
  }
}

pub fn UnknownTests.lines(self) -> List<Text> {
  @readings.entry_list().sorted_by(entry => entry.key).map(entry => {
    "Test {entry.key} has no limits: {entry.value.with_noun("reading", "readings")} unknown."
  })
}

pub fn conclusion(differences: Int) -> Text {
  if differences == 0 {
    return "IDENTICAL: the two checkers gave the same verdict on every reading."
  }

  "DIFFERENT: the checkers disagree on {differences.with_noun("reading", "readings")}."
    + " Keep the compiled table off the line."
}
