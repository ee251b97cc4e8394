import ./clocks { TickingClock }
import ./compiled { Table }
import ./limits { Limit }

fn without_limits() -> Checkers { Checkers([], Table.check) }

fn Stopwatch.scan_and_add(edit self, batch: Batch, checkers: Checkers) {
  @add(batch, checkers.scan.check(batch), checkers)
}

test "a round's figure is scaled up to all the readings, and a stall doesn't move the median" {
  var deck = Deck {}
  batches = each(9, 300, 10_000)
  for i in 0..batches {
    stall = if i == 3 { 1_000_000_000 } else { 0 }
    deck.deal(Share {
      readings: 1000,
      sampled: 20,
      checked: 250,
      naive_ns: 400,
      compiled_ns: 500 + stall,
    })
  }

  [naive, table] = deck.single_pass_report().cases else panic("expected two cases")
  expect naive.median() == F64(batches * 20_000) and table.median() == F64(batches * 2000)
  expect naive.mean_input_size == F64(batches * 1000)
  expect naive.samples_ns.size == if batches == 10_000 { share_count } else { min_rounds }
}

// The naive lookup finds a unit's last tests last, and they're in a smaller batch than its first.
test "a batch counts for as many readings as it has, though large and small ones take turns" {
  var deck = Deck {}
  (large, small) = (each(1, 2, 5), each(256, 300, 500))
  for _ in 0..48 {
    for _ in 0..large {
      deck.deal(Share { readings: 1024, sampled: 1024, naive_ns: 1024 })
    }

    deck.deal(Share { readings: small, sampled: small, naive_ns: 3 * small })
  }

  whole = F64(48 * (large * 1024 + 3 * small))
  expect (deck.single_pass_report().cases[0].median() / whole - 1.0).abs() < 0.05
}

test "readings are kept only while they're few" {
  var stopwatch = Stopwatch.new(), batch = Batch.new()
  for _ in 0..max_kept_readings / 2 { batch.add(1, 0.0) }
  for expected in [some(max_kept_readings / 2), max_kept_readings, none, none] {
    stopwatch.scan_and_add(batch, without_limits())
    expect stopwatch.kept.map(kept => Int(kept.size())) == expected
  }
}

test "the readings of joined spans are kept in order" {
  var whole = Stopwatch.new()
  for test_number in [u32(1), 2] {
    var span = Stopwatch.new(), batch = Batch.new()
    batch.add(test_number, 0.0)
    span.scan_and_add(batch, without_limits())
    whole.append(span, without_limits())
  }

  expect whole.kept?.test_numbers == [1, 2]
}

type BatchSize = Int where 1 <= it <= 1300

test "a sample comes from every part of a batch, with no reading twice" (
  size: BatchSize,
  limit_count: u16,
  seed: Int,
) {
  positions = sample_positions(size, limit_count, seed)
  expect not positions.is_empty()

  ends = [-1] + positions + [size]
  for i in 1..ends.size { expect 0 < ends[i] - ends[i - 1] < 2 * max_step }
}

test "a sample doesn't fall in step with tests that repeat" {
  period = each(2, 64, 1024)
  positions = List.filled_by(100, seed => sample_positions(1024, 2048, seed)).flatten()
  in_first_half = positions.count(at => at % period < period / 2)
  expect positions.size == 1600 and 720 <= in_first_half <= 880
}

fn note_after(batches: Int, limit_count: Size) -> Text {
  listed = List.filled_by(limit_count, i => Limit {
    test_number: u32(i),
    low: :inclusive(0.0),
    high: :missing,
  })

  checkers = Checkers(listed, Table.check)
  var stopwatch = Stopwatch.new(), batch = Batch.new()
  for i in 0..1024 { batch.add(u32(i % 100), 1.0) }
  for _ in 0..batches { stopwatch.scan_and_add(batch, checkers) }
  stopwatch.naive_note(stopwatch.times.deck)
}

test "the report says how the naive lookup searches, and how many readings were timed" {
  how = "The naive lookup compares one reading at a time with one limit at a time, in file order.\n"
  expect note_after(8, 128) == "{how}It was timed on every reading."
  expect note_after(9, 4) == "{how}It was timed on every reading."
  expect note_after(9, 128)
    == "{how}It was timed on 2,304 of the 9,216 readings, spread over the run, and scaled to all."
}

type BatchSizes = List<BatchSize> where it.size <= 4
type Spans = List<BatchSizes> where it.size <= 4

test "no batches, in any spans, make the timings stand on short calls" (spans: Spans)
    with FineClock = TickingClock {} {
  checkers = without_limits()
  var whole = Stopwatch.new()

  // The first span has enough readings for a figure, whatever the others have.
  for sizes in [List.filled(min_rounds, 256)] + spans.map(span => span.map(size => Int(size))) {
    var span = Stopwatch.new()
    for size in sizes {
      var batch = Batch.new()
      batch.extend(List.filled(size, u32(1)), List.filled(size, 0.0))
      span.scan_and_add(batch, checkers)
    }

    whole.append(span, checkers)
  }

  deck = whole.times.finished(checkers)
  [naive, table] = deck.single_pass_report().cases else panic("expected two cases")
  readings = F64(min_rounds * 256 + spans.sum(span => span.sum()))
  expect table.mean_input_size == readings
  expect table.median() == 1e7 * readings / 256.0 and naive.median() <= table.median()
}
