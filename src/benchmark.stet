// Times the two checkers as they go through the recorded readings, so that the readings don't have
// to be kept. A batch is timed on one core, and reading it from its file isn't timed.
//
// The naive time is that of `limits.check_naively`, which searches as the old checker did. That's
// too slow to run on every reading, so it's timed on a sample of each batch.
//
// The figures mustn't depend on how the readings lie in files. So the short batches that end a file
// or a span are timed together, and the table is always timed on as many readings, in a warm cache.
import random
import extra/timing
import ./checkers { Checkers }
import ./compiled
import ./limits { Batch, Verdict }
import ./vector_scan { VectorScan }

// A call that's quick enough to repeat is timed for this long.
const repeated = timing.Options { time_per_case: 1ms, rounds: 10 }

// One pass over this few readings would mostly time the clock and a cold cache, so they're kept and
// checked repeatedly.
const max_kept_readings = 8192

// The table is timed on this many of a batch's readings, which is a whole number of its blocks. On
// fewer, either checker's time would be too much that of making a call and reading the clock.
const min_timed = 256

// Batches are dealt out in turn, so each share is a sample of the whole run. The number is prime so
// that it doesn't fall in step with the order of a unit's tests.
const share_count = 97

// A round is one or more shares. Six are the fewest that extra/timing draws a conclusion from.
const min_rounds = 6
const readings_per_round = 50_000

// One reading in n is sampled, where n is the number of limits divided by this. So a sample takes
// about as long whatever that number is, and long enough for reading the clock not to matter.
const limits_per_step = 32

// However many limits there are, at least one reading in this many is sampled.
const max_step = 64

// `naive_ns` is the time for `sampled` of the readings, and `compiled_ns` for `checked` of them.
type Share {
  readings: Int = 0,
  sampled: Int = 0,
  checked: Int = 0,
  naive_ns: Int = 0,
  compiled_ns: Int = 0,
}

fn Share.add(edit self, other: Share) {
  @readings += other.readings
  @sampled += other.sampled
  @checked += other.checked
  @naive_ns += other.naive_ns
  @compiled_ns += other.compiled_ns
}

// The times so far, and how many batches or shares they were dealt from.
type Deck { shares: List<Share> = [], dealt: Size = 0 }

spec fn Deck.readings(self) -> Int { @shares.sum(share => share.readings) }

fn Deck.deal(edit self, share: Share) {
  claim @readings() == (old self).readings() + share.readings

  if @dealt < share_count { @shares.push(share) } else { @shares[@dealt % share_count].add(share) }
  @dealt += 1
}

// `waiting` has the readings that are too few to time yet, and `scanned` the vector scan's verdicts
// on them.
type Times { deck: Deck = Deck {}, waiting: Batch = Batch.new(), scanned: List<Verdict> = [] }
  claim @waiting.values.size < min_timed

spec fn Times.readings(self) -> Int { @deck.readings() + @waiting.values.size }

// `kept` has all the readings so far, or is none if there are too many.
pub type Stopwatch { times: Times, kept: Batch? }
  // Whether readings are timed repeatedly depends only on how many there are.
  claim match @kept {
    some(kept) => kept.values.size == @times.readings() <= max_kept_readings
    none => @times.readings() > max_kept_readings
  }

pub fn Stopwatch.new() -> Stopwatch { Stopwatch { times: Times {}, kept: Batch.new() } }

fn keep_if_few(edit kept: Batch?, batch: Batch) {
  if edit kept is some(all) and all.size() + batch.size() <= max_kept_readings {
    all.extend(batch.test_numbers, batch.values)
  } else {
    kept = none
  }
}

// Cuts a batch's positions into even stretches, and picks one from each. It picks at random, since
// a fixed step could fall in with the order of a unit's tests.
fn sample_positions(size: Size, limit_count: Size, seed: Int) -> List<Int> {
  count = size.ceil_div((limit_count / limits_per_step).clamp(1, max_step))
  var rng = random.new(seed)
  List.filled_by(count, i => rng.between(i * size / count, (i + 1) * size / count - 1))
}

// `scanned` has the vector scan's verdicts on the batch.
fn time_batch(batch: Batch, scanned: [Verdict], checkers: Checkers) -> Share {
  claim result.readings == batch.size()

  // The naive time is that of the naive lookup, on all the limits, and never the vector scan's.
  // The clock is read twice for the table, and a third time to start the naive time.
  claim limits.check_naively.calls.size == 1
  claim before limits.check_naively(searched) { identical(searched, checkers.scan.listed) }
  claim before limits.check_naively { FineClock.nanos.calls.size == 3 }
  claim never uses VectorScan.check

  var first = Batch.new()
  first.extend(batch.test_numbers.first_items(min_timed), batch.values.first_items(min_timed))

  // Reading a file pushes the table out of the cache, and wider rows push more of it out.
  untimed_verdicts = checkers.check_compiled(first)

  compiled_start = FineClock.nanos()
  compiled_verdicts = checkers.check_compiled(first)
  compiled_ns = FineClock.nanos() - compiled_start

  positions = sample_positions(batch.size(), checkers.scan.listed.size, seed: compiled_start)
  var sample = Batch.new()
  for at in positions { sample.add(batch.test_numbers[at], batch.values[at]) }

  naive_start = FineClock.nanos()
  naive_verdicts = limits.check_naively(checkers.scan.listed, sample)
  naive_ns = FineClock.nanos() - naive_start

  // Using these verdicts also stops the compiler from leaving out the work that's timed.
  if compiled_verdicts != untimed_verdicts { panic("the table gives the same verdicts twice") }
  for i, at in positions {
    if naive_verdicts[i] != scanned[at] { panic("the vector scan agrees with the naive lookup") }
  }

  Share {
    readings: batch.size(),
    sampled: sample.size(),
    checked: first.size(),
    naive_ns,
    compiled_ns,
  }
}

// Times a batch, or if it's short, adds it to those that are waiting and times them once it can.
fn Times.add(edit self, batch: Batch, scanned: [Verdict], checkers: Checkers) {
  claim @readings() == (old self).readings() + batch.size()
  claim before time_batch(timed, _, used) {
    timed.size() >= min_timed and identical(used.scan.listed, checkers.scan.listed)
  }

  if batch.size() >= min_timed { return @deck.deal(time_batch(batch, scanned, checkers)) }

  @waiting.extend(batch.test_numbers, batch.values)
  @scanned.extend(scanned)
  if @waiting.size() >= min_timed {
    @deck.deal(time_batch(@waiting, @scanned, checkers))
    @waiting.clear()
    @scanned.clear()
  }
}

// Returns the times of all the readings. Any that are still waiting are too few to sway a round.
fn Times.finished(self, checkers: Checkers) -> Deck {
  claim result.readings() == @readings()
  claim before time_batch(_, _, used) { identical(used.scan.listed, checkers.scan.listed) }

  var deck = @deck
  if @waiting.size() > 0 { deck.deal(time_batch(@waiting, @scanned, checkers)) }
  deck
}

// `scanned` has the vector scan's verdicts on the batch.
pub fn Stopwatch.add(edit self, batch: Batch, scanned: [Verdict], checkers: Checkers) {
  claim @times.readings() == (old @times).readings() + batch.size()
  claim before time_batch(_, _, used) { identical(used.scan.listed, checkers.scan.listed) }

  @times.add(batch, scanned, checkers)
  keep_if_few(edit @kept, batch)
}

pub fn Stopwatch.append(edit self, other: Stopwatch, checkers: Checkers) {
  claim @times.readings() == (old @times).readings() + other.times.readings()
  claim before time_batch(_, _, used) { identical(used.scan.listed, checkers.scan.listed) }

  for share in other.times.deck.shares { @times.deck.deal(share) }
  @times.add(other.times.waiting, other.times.scanned, checkers)
  if other.kept is some(batch) { keep_if_few(edit @kept, batch) } else { @kept = none }
}

// Each round's figure is the time that all the readings would take at that round's rate.
fn Deck.single_pass_report(self) -> timing.Report {
  readings = @shares.sum(share => share.readings)
  count = min(max(readings / readings_per_round, min_rounds), @shares.size)
  var rounds = List.filled(count, Share {})

  // The median counts every round alike, so they're kept about the same size.
  for share in @shares {
    smallest = rounds.find_min_by(round => round.readings) else panic("there's a round")
    rounds[smallest].add(share)
  }

  total = F64(readings)
  naive = timing.Case {
    name: "naive",
    samples_ns: rounds.map(round => F64(round.naive_ns) * total / F64(round.sampled)),
    mean_input_size: total,
    unit: " readings",
  }

  samples_ns = rounds.map(round => F64(round.compiled_ns) * total / F64(round.checked))
  timing.Report { cases: [naive, timing.Case { ..naive, name: "compiled", samples_ns }] }
}

// Says how the naive lookup searches, and which readings it was timed on.
fn Stopwatch.naive_note(self, deck: Deck) -> Text {
  readings = deck.shares.sum(share => share.readings)
  timed = if @kept is none { deck.shares.sum(share => share.sampled) } else { readings }
  extent: Text = if timed == readings {
    "every reading"
  } else {
    "{timed.with_commas()} of the {readings.with_commas()} readings,"
      + " spread over the run, and scaled to all"
  }

  "The naive lookup compares one reading at a time with one limit at a time, in file order.\n"
    + "It was timed on {extent}."
}

// Returns the timings as text. One call of a checker stands for all the recordings.
pub fn Stopwatch.report(self, checkers: Checkers) -> Text {
  // The vector scan isn't what a station runs, so it's never timed.
  claim never uses VectorScan.check

  deck = @times.finished(checkers)
  checking = if @kept is some(kept) {
    all_readings = timing.inputs_with_size([kept], " readings", batch => batch.size())
    timing.run(repeated, (edit bench) => {
      bench.time("naive", all_readings, batch => limits.check_naively(checkers.scan.listed, batch))
      bench.time("compiled", all_readings, batch => checkers.check_compiled(batch))
    })
  } else {
    deck.single_pass_report()
  }

  // A station compiles its limits once, so that's timed apart from the checking.
  all_limits = timing.inputs([checkers.scan.listed[..]])
  compiling = timing.run(repeated, (edit bench) => {
    bench.time("compile", all_limits, all => compiled.compile(all))
  })

  "Time to check all the recorded readings:\n{checking.comparison_text("naive").trim_end()}\n"
    + "{@naive_note(deck)}\n\n"
    + "Time to compile the limits, which is done once:\n{compiling.text().trim_end()}"
}
