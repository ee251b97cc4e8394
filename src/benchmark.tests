test "a round's figure is scaled up to all the readings, and a stall doesn't move the median" {
  var deck = Deck {}
  batches = each(9, 300, 10_000)
  for i in 0..batches {
    stall = if i == 3 { 1_000_000_000 } else { 0 }
    deck.deal(Share { readings: 1000, naive_ns: 20_000, compiled_ns: 2000 + stall })
  }

  [naive, table] = deck.single_pass_report().cases else panic("expected two cases")
  expect naive.median() == F64(batches * 20_000) and table.median() == F64(batches * 2000)
  expect naive.mean_input_size == F64(batches * 1000)
  expect naive.samples_ns.size == if batches == 10_000 { share_count } else { min_rounds }
}

test "readings are kept only while they're few" {
  var stopwatch = Stopwatch.new(), batch = Batch.new()
  for _ in 0..max_kept_readings / 2 { batch.add(1, 0.0) }
  for expected in [some(max_kept_readings / 2), max_kept_readings, none, none] {
    _ = stopwatch.time(batch, _ => [], _ => [])
    expect stopwatch.kept.map(kept => Int(kept.size())) == expected
  }
}

test "the readings of joined spans are kept in order" {
  var whole = Stopwatch.new()
  for test_number in [u32(1), 2] {
    var span = Stopwatch.new(), batch = Batch.new()
    batch.add(test_number, 0.0)
    _ = span.time(batch, _ => [], _ => [])
    whole.append(span)
  }

  expect whole.kept?.test_numbers == [1, 2]
}
