// Times the two checkers as they go through the recorded readings, so that the readings don't have
// to be kept. A batch is timed on one core, and reading it from its file isn't timed.
//
// The naive time is that of `limits.look_up`, which searches as the old checker did. That's too
// slow to run on every reading, so it's timed on a sample of each batch.
import random
import extra/timing
import ./compiled
import ./limits { Batch, Limit, Verdict }
import ./naive { LimitList }

// A call that's quick enough to repeat is timed for this long.
const repeated = timing.Options { time_per_case: 1ms, rounds: 10 }

// One pass over this few readings would mostly time the clock and a cold cache, so they're kept and
// checked repeatedly.
const max_kept_readings = 8192

// Batches are dealt out in turn, so each share is a sample of the whole run. The number is prime so
// that it doesn't fall in step with the order of a unit's tests.
const share_count = 97

// A round is one or more shares. Six are the fewest that extra/timing draws a conclusion from.
const min_rounds = 6
const readings_per_round = 50_000

// One reading in n is sampled, where n is the number of limits divided by this. So a sample takes
// about as long whatever that number is, and long enough for reading the clock not to matter.
const limits_per_step = 32

// However many limits there are, at least one reading in this many is sampled.
const max_step = 64

// `naive_ns` is the time for the `sampled` readings, and `compiled_ns` for all of them.
type Share { readings: Int = 0, sampled: Int = 0, naive_ns: Int = 0, compiled_ns: Int = 0 }

fn Share.add(edit self, other: Share) {
  @readings += other.readings
  @sampled += other.sampled
  @naive_ns += other.naive_ns
  @compiled_ns += other.compiled_ns
}

// The times so far, and how many batches or shares they were dealt from.
type Deck { shares: List<Share> = [], dealt: Size = 0 }

spec fn Deck.readings(self) -> Int { @shares.sum(share => share.readings) }

fn Deck.deal(edit self, share: Share) {
  claim @readings() == (old self).readings() + share.readings

  if @dealt < share_count { @shares.push(share) } else { @shares[@dealt % share_count].add(share) }
  @dealt += 1
}

// `kept` has all the readings so far, or is none if there are too many.
pub type Stopwatch { deck: Deck, kept: Batch? }
  // Whether readings are timed repeatedly depends only on how many there are.
  claim match @kept {
    some(kept) => kept.values.size == @deck.readings() <= max_kept_readings
    none => @deck.readings() > max_kept_readings
  }

pub fn Stopwatch.new() -> Stopwatch { Stopwatch { deck: Deck {}, kept: Batch.new() } }

fn keep_if_few(edit kept: Batch?, batch: Batch) {
  if edit kept is some(all) and all.size() + batch.size() <= max_kept_readings {
    all.extend(batch.test_numbers, batch.values)
  } else {
    kept = none
  }
}

pub fn Stopwatch.append(edit self, other: Stopwatch) {
  for share in other.deck.shares { @deck.deal(share) }
  if other.kept is some(batch) { keep_if_few(edit @kept, batch) } else { @kept = none }
}

// Cuts a batch's positions into even stretches, and picks one from each. It picks at random, since
// a fixed step could fall in with the order of a unit's tests.
fn sample_positions(size: Size, limit_count: Size, seed: Int) -> List<Int> {
  count = size.ceil_div((limit_count / limits_per_step).clamp(1, max_step))
  var rng = random.new(seed)
  List.filled_by(count, i => rng.between(i * size / count, (i + 1) * size / count - 1))
}

// Returns each checker's verdicts on the whole batch.
pub fn Stopwatch.time(
  edit self,
  batch: Batch,
  lookup: LimitList,
  compiled: fn(Batch) -> List<Verdict>,
) -> (List<Verdict>, List<Verdict>) {
  claim result.0 == lookup.check(batch) and result.1 == compiled(batch)

  // The naive time is that of the plain lookup, on all the limits, and never the vector scan's.
  // The clock is read twice for the table, and a third time to start the naive time.
  claim limits.check_naively.calls.size == 1
  claim before limits.check_naively(searched) { identical(searched, lookup.listed) }
  claim before limits.check_naively { FineClock.nanos.calls.size == 3 }
  claim before LimitList.check { FineClock.nanos never called }

  naive_verdicts = lookup.check(batch)

  compiled_start = FineClock.nanos()
  compiled_verdicts = compiled(batch)
  compiled_ns = FineClock.nanos() - compiled_start

  positions = sample_positions(batch.size(), lookup.listed.size, seed: compiled_start)
  var sample = Batch.new()
  for at in positions { sample.add(batch.test_numbers[at], batch.values[at]) }

  naive_start = FineClock.nanos()
  plain_verdicts = limits.check_naively(lookup.listed, sample)
  naive_ns = FineClock.nanos() - naive_start

  // Using these verdicts also stops the compiler from leaving out the work that's timed.
  for i, at in positions {
    if plain_verdicts[i] != naive_verdicts[at] {
      panic("the vector scan agrees with the plain lookup")
    }
  }

  @deck.deal(Share { readings: batch.size(), sampled: sample.size(), naive_ns, compiled_ns })
  keep_if_few(edit @kept, batch)
  (naive_verdicts, compiled_verdicts)
}

// Each round's figure is the time that all the readings would take at that round's rate.
fn Deck.single_pass_report(self) -> timing.Report {
  readings = @shares.sum(share => share.readings)
  count = min(max(readings / readings_per_round, min_rounds), @shares.size)
  var rounds = List.filled(count, Share {})
  for i, share in @shares { rounds[i % count].add(share) }

  total = F64(readings)
  naive = timing.Case {
    name: "naive",
    samples_ns: rounds.map(round => F64(round.naive_ns) * total / F64(round.sampled)),
    mean_input_size: total,
    unit: " readings",
  }

  samples_ns = rounds.map(round => F64(round.compiled_ns) * total / F64(round.readings))
  timing.Report { cases: [naive, timing.Case { ..naive, name: "compiled", samples_ns }] }
}

// Says how the naive lookup searches, and which readings it was timed on.
fn Stopwatch.naive_note(self) -> Text {
  readings = @deck.shares.sum(share => share.readings)
  timed = if @kept is none { @deck.shares.sum(share => share.sampled) } else { readings }
  extent: Text = if timed == readings {
    "every reading"
  } else {
    "{timed.with_commas()} of the {readings.with_commas()} readings,"
      + " spread over the run, and scaled to all"
  }

  "The naive lookup compares one reading at a time with one limit at a time, in file order.\n"
    + "It was timed on {extent}."
}

// Returns the timings as text. One call of a checker stands for all the recordings.
pub fn Stopwatch.report(self, listed: [Limit], check_compiled: fn(Batch) -> List<Verdict>) -> Text {
  // The vector scan isn't what a station runs, so it's never timed.
  claim never uses LimitList.check

  checking = if @kept is some(kept) {
    all_readings = timing.inputs_with_size([kept], " readings", batch => batch.size())
    timing.run(repeated, (edit bench) => {
      bench.time("naive", all_readings, batch => limits.check_naively(listed, batch))
      bench.time("compiled", all_readings, batch => check_compiled(batch))
    })
  } else {
    @deck.single_pass_report()
  }

  // A station compiles its limits once, so that's timed apart from the checking.
  all_limits = timing.inputs([listed])
  compiling = timing.run(repeated, (edit bench) => {
    bench.time("compile", all_limits, all => compiled.compile(all))
  })

  "Time to check all the recorded readings:\n{checking.comparison_text("naive").trim_end()}\n"
    + "{@naive_note()}\n\n"
    + "Time to compile the limits, which is done once:\n{compiling.text().trim_end()}"
}
