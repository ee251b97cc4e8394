// Times each batch once, as it's read, so that the readings don't have to be kept. benchmark.stet
// says when these times are the ones reported.
//
// 1. `time_batch` times the table on the start of a batch, and the naive lookup, which is too slow
//    to run on every reading, on a sample of it.
// 2. The times are dealt into the `Share`s of a `Deck`.
// 3. At the end, the shares are gathered into rounds, and the report gives the median round.
//
// The figures mustn't depend on how the readings lie in files. So the short batches that end a file
// or a span are timed together, and the table is always timed on as many readings, in a warm cache.
import random
import extra/timing
import ./checkers { Checkers }
import ./limits { Batch, Verdict }
import ./vector_scan { VectorScan }

// The table is timed on this many of a batch's readings, which is a whole number of its blocks. On
// fewer, either checker's time would be too much that of making a call and reading the clock.
const min_timed = 256

// Batches are dealt out in turn, so each share is a sample of the whole run. The number is prime so
// that it doesn't fall in step with the order of a unit's tests.
const share_count = 97

// A round is one or more shares. Six are the fewest that extra/timing draws a conclusion from.
pub const min_rounds = 6
const readings_per_round = 50_000

// One reading in n is sampled, where n is the number of limits divided by this. So a sample takes
// about as long whatever that number is, and long enough for reading the clock not to matter.
const limits_per_step = 32

// However many limits there are, at least one reading in this many is sampled.
const max_step = 64

// `waiting` has the readings of batches that were too short to time by themselves. They're only
// held until there are enough, and `scanned` has the vector scan's verdicts on them.
pub type SinglePass {
  deck: Deck = Deck {},
  waiting: Batch = Batch.new(),
  scanned: List<Verdict> = [],
}
  claim @waiting.values.size < min_timed

pub fn SinglePass.new() -> SinglePass { SinglePass {} }

pub spec fn SinglePass.readings(self) -> Int { @deck.readings() + @waiting.values.size }

// Times a batch, or if it's short, adds it to those that are waiting and times them once it can.
// `scanned` has the vector scan's verdicts on the batch.
pub fn SinglePass.add(edit self, batch: Batch, scanned: [Verdict], checkers: Checkers) {
  claim @readings() == (old self).readings() + batch.size()
  claim before time_batch(timed, _, used) {
    timed.size() >= min_timed and identical(used.scan.listed, checkers.scan.listed)
  }

  if batch.size() >= min_timed { return @deck.deal(time_batch(batch, scanned, checkers)) }

  @waiting.extend(batch.test_numbers, batch.values)
  @scanned.extend(scanned)
  if @waiting.size() >= min_timed {
    @deck.deal(time_batch(@waiting, @scanned, checkers))
    @waiting.clear()
    @scanned.clear()
  }
}

// Adds the readings of a later span.
pub fn SinglePass.append(edit self, later: SinglePass, checkers: Checkers) {
  claim @readings() == (old self).readings() + later.readings()
  claim before time_batch(_, _, used) { identical(used.scan.listed, checkers.scan.listed) }

  for share in later.deck.shares { @deck.deal(share) }
  @add(later.waiting, later.scanned, checkers)
}

// Returns the times of all the readings. Any that are still waiting are too few to sway a round.
pub fn SinglePass.finished(self, checkers: Checkers) -> Deck {
  claim result.readings() == @readings()
  claim before time_batch(_, _, used) { identical(used.scan.listed, checkers.scan.listed) }

  var deck = @deck
  if @waiting.size() > 0 { deck.deal(time_batch(@waiting, @scanned, checkers)) }
  deck
}

// Cuts a batch's positions into even stretches, and picks one from each. It picks at random, since
// a fixed step could fall in with the order of a unit's tests.
fn sample_positions(size: Size, limit_count: Size, seed: Int) -> List<Int> {
  count = size.ceil_div((limit_count / limits_per_step).clamp(1, max_step))
  var rng = random.new(seed)
  List.filled_by(count, i => rng.between(i * size / count, (i + 1) * size / count - 1))
}

// `scanned` has the vector scan's verdicts on the batch.
fn time_batch(batch: Batch, scanned: [Verdict], checkers: Checkers) -> Share {
  claim result.readings == batch.size()

  // It's the naive lookup that's timed, on all the limits, and never the vector scan.
  // The clock is read twice for the table, and a third time to start the naive time.
  claim limits.check_naively.calls.size == 1
  claim before limits.check_naively(searched) { identical(searched, checkers.scan.listed) }
  claim before limits.check_naively { FineClock.nanos.calls.size == 3 }
  claim never uses VectorScan.check

  var first = Batch.new()
  first.extend(batch.test_numbers.first_items(min_timed), batch.values.first_items(min_timed))

  // Reading a file pushes the table out of the cache, and wider rows push more of it out.
  untimed_verdicts = checkers.check_compiled(first)

  compiled_start = FineClock.nanos()
  compiled_verdicts = checkers.check_compiled(first)
  compiled_ns = FineClock.nanos() - compiled_start

  positions = sample_positions(batch.size(), checkers.scan.listed.size, seed: compiled_start)
  var sample = Batch.new()
  for at in positions { sample.add(batch.test_numbers[at], batch.values[at]) }

  naive_start = FineClock.nanos()
  naive_verdicts = limits.check_naively(checkers.scan.listed, sample)
  naive_ns = FineClock.nanos() - naive_start

  // Using these verdicts also stops the compiler from leaving out the work that's timed.
  if compiled_verdicts != untimed_verdicts { panic("the table gives the same verdicts twice") }
  for i, at in positions {
    if naive_verdicts[i] != scanned[at] { panic("the vector scan agrees with the naive lookup") }
  }

  Share {
    readings: batch.size(),
    sampled: sample.size(),
    checked: first.size(),
    naive_ns,
    compiled_ns,
  }
}

// The times of one or more batches. `naive_ns` is the time for `sampled` of the readings, and
// `compiled_ns` for `checked` of them.
type Share {
  readings: Int = 0,
  sampled: Int = 0,
  checked: Int = 0,
  naive_ns: Int = 0,
  compiled_ns: Int = 0,
}

fn Share.add(edit self, other: Share) {
  @readings += other.readings
  @sampled += other.sampled
  @checked += other.checked
  @naive_ns += other.naive_ns
  @compiled_ns += other.compiled_ns
}

// The times so far, in a fixed number of shares however long the run is. `dealt` counts the batches
// or shares that have been dealt among them.
pub type Deck { shares: List<Share> = [], dealt: Size = 0 }

spec fn Deck.readings(self) -> Int { @shares.sum(share => share.readings) }

fn Deck.deal(edit self, share: Share) {
  claim @readings() == (old self).readings() + share.readings

  if @dealt < share_count { @shares.push(share) } else { @shares[@dealt % share_count].add(share) }
  @dealt += 1
}

// Each round's figure is the time that all the readings would take at that round's rate.
pub fn Deck.report(self) -> timing.Report {
  readings = @shares.sum(share => share.readings)
  count = min(max(readings / readings_per_round, min_rounds), @shares.size)
  var rounds = List.filled(count, Share {})

  // The median counts every round alike, so they're kept about the same size.
  for share in @shares {
    smallest = rounds.find_min_by(round => round.readings) else panic("there's a round")
    rounds[smallest].add(share)
  }

  total = F64(readings)
  naive = timing.Case {
    name: "naive",
    samples_ns: rounds.map(round => F64(round.naive_ns) * total / F64(round.sampled)),
    mean_input_size: total,
    unit: " readings",
  }

  samples_ns = rounds.map(round => F64(round.compiled_ns) * total / F64(round.checked))
  timing.Report { cases: [naive, timing.Case { ..naive, name: "compiled", samples_ns }] }
}

// Says which readings the naive lookup was timed on, or returns none if it was all of them.
pub fn Deck.describe_sample(self) -> Text? {
  readings = @shares.sum(share => share.readings)
  sampled = @shares.sum(share => share.sampled)
  if sampled == readings { return none }

  "{sampled.with_commas()} of the {readings.with_commas()} readings,"
    + " spread over the run, and scaled to all"
}
