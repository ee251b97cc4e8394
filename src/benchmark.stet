// Times the naive lookup and the compiled table, in one of two ways:
// - A small run's readings are all kept, and at the end each checker is timed on them repeatedly.
// - A larger run is timed in a single pass, a batch at a time as it's read (single_pass.stet).
//
// A run's size isn't known until it ends, so a `Stopwatch` does both from the start, and drops what
// it has kept once there's too much. Reading the files is never timed.
import extra/timing
import ./checkers { Checkers }
import ./compiled
import ./limits { Batch, Verdict }
import ./single_pass { Deck, SinglePass }
import ./vector_scan { VectorScan }

// A call that's quick enough to repeat is timed for this long.
const repeated = timing.Options { time_per_case: 1ms, rounds: 10 }

// One pass over this few readings would mostly time the clock and a cold cache, so they're kept and
// checked repeatedly.
const max_kept_readings = 8192

// `kept` has all the readings so far, to time repeatedly, or is none if there are too many.
pub type Stopwatch { single_pass: SinglePass, kept: Batch? }
  // Whether readings are timed repeatedly depends only on how many there are.
  claim match @kept {
    some(kept) => kept.values.size == @single_pass.readings() <= max_kept_readings
    none => @single_pass.readings() > max_kept_readings
  }

pub fn Stopwatch.new() -> Stopwatch {
  Stopwatch { single_pass: SinglePass.new(), kept: Batch.new() }
}

fn keep_if_few(edit kept: Batch?, batch: Batch) {
  if edit kept is some(all) and all.size() + batch.size() <= max_kept_readings {
    all.extend(batch.test_numbers, batch.values)
  } else {
    kept = none
  }
}

// `scanned` has the vector scan's verdicts on the batch.
pub fn Stopwatch.add(edit self, batch: Batch, scanned: [Verdict], checkers: Checkers) {
  claim @single_pass.readings() == (old @single_pass).readings() + batch.size()
  claim before single_pass.time_batch(_, _, used) {
    identical(used.scan.listed, checkers.scan.listed)
  }

  @single_pass.add(batch, scanned, checkers)
  keep_if_few(edit @kept, batch)
}

// Adds the readings of a later span.
pub fn Stopwatch.append(edit self, other: Stopwatch, checkers: Checkers) {
  claim @single_pass.readings() == (old @single_pass).readings() + other.single_pass.readings()
  claim before single_pass.time_batch(_, _, used) {
    identical(used.scan.listed, checkers.scan.listed)
  }

  @single_pass.append(other.single_pass, checkers)
  if other.kept is some(batch) { keep_if_few(edit @kept, batch) } else { @kept = none }
}

fn time_repeatedly(kept: Batch, checkers: Checkers) -> timing.Report {
  all_readings = timing.inputs_with_size([kept], " readings", batch => batch.size())
  timing.run(repeated, (edit bench) => {
    bench.time("naive", all_readings, batch => limits.check_naively(checkers.scan.listed, batch))
    bench.time("compiled", all_readings, batch => checkers.check_compiled(batch))
  })
}

// Says how the naive lookup searches, and which readings it was timed on.
fn Stopwatch.describe_naive_lookup(self, deck: Deck) -> Text {
  sample = if @kept is none { deck.describe_sample() } else { none }
  "The naive lookup compares one reading at a time with one limit at a time, in file order.\n"
    + "It was timed on {sample else "every reading"}."
}

// Returns the timings as text. One call of a checker stands for all the recordings.
pub fn Stopwatch.report(self, checkers: Checkers) -> Text {
  // The vector scan isn't what a station runs, so it's never timed.
  claim never uses VectorScan.check

  deck = @single_pass.finished(checkers)
  checking = if @kept is some(kept) { time_repeatedly(kept, checkers) } else { deck.report() }

  // A station compiles its limits once, so that's timed apart from the checking.
  all_limits = timing.inputs([checkers.scan.listed[..]])
  compiling = timing.run(repeated, (edit bench) => {
    bench.time("compile", all_limits, all => compiled.compile(all))
  })

  "Time to check all the recorded readings:\n{checking.comparison_text("naive").trim_end()}\n"
    + "{@describe_naive_lookup(deck)}\n\n"
    + "Time to compile the limits, which is done once:\n{compiling.text().trim_end()}"
}
