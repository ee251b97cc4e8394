import ./clocks { TickingClock }
import ./compiled { Table }
import ./limits { Limit }
import ./single_pass { min_rounds }

fn without_limits() -> Checkers { Checkers([], Table.check) }

fn Stopwatch.scan_and_add(edit self, batch: Batch, checkers: Checkers) {
  @add(batch, checkers.scan.check(batch), checkers)
}

test "readings are kept only while they're few" {
  var stopwatch = Stopwatch.new(), batch = Batch.new()
  for _ in 0..max_kept_readings / 2 { batch.add(1, 0.0) }
  for expected in [some(max_kept_readings / 2), max_kept_readings, none, none] {
    stopwatch.scan_and_add(batch, without_limits())
    expect stopwatch.kept.map(kept => Int(kept.size())) == expected
  }
}

test "the readings of joined spans are kept in order" {
  var whole = Stopwatch.new()
  for test_number in [u32(1), 2] {
    var span = Stopwatch.new(), batch = Batch.new()
    batch.add(test_number, 0.0)
    span.scan_and_add(batch, without_limits())
    whole.append(span, without_limits())
  }

  expect whole.kept?.test_numbers == [1, 2]
}

fn description_after(batches: Int, limit_count: Size) -> Text {
  listed = List.filled_by(limit_count, i => Limit {
    test_number: u32(i),
    low: :inclusive(0.0),
    high: :missing,
  })

  checkers = Checkers(listed, Table.check)
  var stopwatch = Stopwatch.new(), batch = Batch.new()
  for i in 0..1024 { batch.add(u32(i % 100), 1.0) }
  for _ in 0..batches { stopwatch.scan_and_add(batch, checkers) }
  stopwatch.describe_naive_lookup(stopwatch.single_pass.finished(checkers))
}

test "the report says how the naive lookup searches, and how many readings were timed" {
  how = "The naive lookup compares one reading at a time with one limit at a time, in file order.\n"
  expect description_after(8, 128) == "{how}It was timed on every reading."
  expect description_after(9, 4) == "{how}It was timed on every reading."
  expect description_after(9, 128)
    == "{how}It was timed on 2,304 of the 9,216 readings, spread over the run, and scaled to all."
}

type BatchSize = Int where 1 <= it <= 1300
type BatchSizes = List<BatchSize> where it.size <= 4
type Spans = List<BatchSizes> where it.size <= 4

test "no batches, in any spans, make the timings stand on short calls" (spans: Spans)
    with FineClock = TickingClock {} {
  checkers = without_limits()
  var whole = Stopwatch.new()

  // The first span has enough readings for a figure, whatever the others have.
  for sizes in [List.filled(min_rounds, 256)] + spans.map(span => span.map(size => Int(size))) {
    var span = Stopwatch.new()
    for size in sizes {
      var batch = Batch.new()
      batch.extend(List.filled(size, u32(1)), List.filled(size, 0.0))
      span.scan_and_add(batch, checkers)
    }

    whole.append(span, checkers)
  }

  deck = whole.single_pass.finished(checkers)
  [naive, table] = deck.report().cases else panic("expected two cases")
  readings = F64(min_rounds * 256 + spans.sum(span => span.sum()))
  expect table.mean_input_size == readings
  expect table.median() == 1e7 * readings / 256.0 and naive.median() <= table.median()
}
