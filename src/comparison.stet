// Compares the two checkers' verdicts, and words the result.
import unicode
import ./limits { Batch, TestNumber, Verdict }

// Returns the positions at which the verdicts differ.
pub fn differences(naive: [Verdict], compiled: [Verdict]) -> List<Int> {
  require naive.size == compiled.size

  claim every i in 0..naive.size { result.has(i) == (naive[i] != compiled[i]) }
  claim every i in result { 0 <= i < naive.size }

  var positions = List<Int>()
  for i in 0..naive.size {
    if naive[i] != compiled[i] { positions.push(i) }
  }

  positions
}

pub fn describe(batch: Batch, at: Int, naive: Verdict, compiled: Verdict) -> Text {
  reading = "test {batch.test_numbers[at]}, value {batch.values[at]}"
  if naive == compiled { return "{reading}: {naive.name}" }
  "{reading}: DIFFERS, naive says {naive.name}, compiled says {compiled.name}"
}

// The totals for one batch. `by_verdict` counts the naive lookup's verdicts, in `Verdict.all`'s
// order.
pub data Tally { name: Text, readings: Int, by_verdict: List<Int>, differences: Int }

pub fn Tally.new(name: Str, naive: [Verdict], differences: Int) -> Tally {
  by_verdict = Verdict.all.map(verdict => naive.count(each => each == verdict))
  Tally { name, readings: naive.size, by_verdict, differences }
}

pub fn tally_table(tallies: [Tally]) -> Text {
  var header: List<Text> = ["", "readings"]
  for verdict in Verdict.all { header.push(verdict.name) }
  header.push("differ")

  var rows: List<List<Text>> = [header]
  for tally in tallies {
    counts = [tally.readings] + tally.by_verdict + [tally.differences]
    rows.push([tally.name] + counts.map(count => count.with_commas()))
  }

  var alignments = List.filled(header.size, unicode.Align.right)
  alignments[0] = :left
  unicode.format_table(rows, alignments)
}

// Counts the readings of each test that has no limits.
pub type UnknownTests { readings: Map<TestNumber, Int> }

pub fn UnknownTests.new() -> UnknownTests { UnknownTests { readings: Map() } }

pub fn UnknownTests.add(edit self, batch: Batch, verdicts: [Verdict]) {
  for i, verdict in verdicts {
    if verdict is :unknown { @readings.increment(batch.test_numbers[i]) }
  }
}

pub fn UnknownTests.lines(self) -> List<Text> {
  @readings.entry_list().sorted_by(entry => entry.key).map(entry => {
    "Test {entry.key} has no limits: {entry.value.with_noun("reading", "readings")} unknown."
  })
}

pub fn conclusion(differences: Int) -> Text {
  if differences == 0 {
    return "IDENTICAL: the two checkers gave the same verdict on every reading."
  }

  "DIFFERENT: the checkers disagree on {differences.with_noun("reading", "readings")}."
    + " Keep the compiled table off the line."
}
