test "a round's figure is scaled up to all the readings, and a stall doesn't move the median" {
  var deck = Deck {}
  batches = each(9, 300, 10_000)
  for i in 0..batches {
    stall = if i == 3 { 1_000_000_000 } else { 0 }
    deck.deal(Share {
      readings: 1000,
      sampled: 20,
      checked: 250,
      naive_ns: 400,
      compiled_ns: 500 + stall,
    })
  }

  [naive, table] = deck.report().cases else panic("expected two cases")
  expect naive.median() == F64(batches * 20_000) and table.median() == F64(batches * 2000)
  expect naive.mean_input_size == F64(batches * 1000)
  expect naive.samples_ns.size == if batches == 10_000 { share_count } else { min_rounds }
}

// The naive lookup finds a unit's last tests last, and they're in a smaller batch than its first.
test "a batch counts for as many readings as it has, though large and small ones take turns" {
  var deck = Deck {}
  (large, small) = (each(1, 2, 5), each(256, 300, 500))
  for _ in 0..48 {
    for _ in 0..large {
      deck.deal(Share { readings: 1024, sampled: 1024, naive_ns: 1024 })
    }

    deck.deal(Share { readings: small, sampled: small, naive_ns: 3 * small })
  }

  whole = F64(48 * (large * 1024 + 3 * small))
  expect (deck.report().cases[0].median() / whole - 1.0).abs() < 0.05
}

type BatchSize = Int where 1 <= it <= 1300

test "a sample comes from every part of a batch, with no reading twice" (
  size: BatchSize,
  limit_count: u16,
  seed: Int,
) {
  positions = sample_positions(size, limit_count, seed)
  expect not positions.is_empty()

  ends = [-1] + positions + [size]
  for i in 1..ends.size { expect 0 < ends[i] - ends[i - 1] < 2 * max_step }
}

test "a sample doesn't fall in step with tests that repeat" {
  period = each(2, 64, 1024)
  positions = List.filled_by(100, seed => sample_positions(1024, 2048, seed)).flatten()
  in_first_half = positions.count(at => at % period < period / 2)
  expect positions.size == 1600 and 720 <= in_first_half <= 880
}
