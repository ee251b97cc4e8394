import random

// Every number at which floats behave unusually, with some ordinary ones and their neighbors.
const edges: List<F64> = [
  0.0,
  5e-324,
  1e-323,
  2.225073858507201e-308,
  F64.smallest_normal(),
  0.9999999999999999,
  1.0,
  1.0000000000000002,
  1.7976931348623155e308,
  F64.max_value(),
  infinity,
].flat_map(edge => [edge, -edge])

fn edge_bounds() -> List<Bound> {
  var bounds: List<Bound> = [:missing]
  for edge in edges { bounds.extend([:inclusive(edge), :exclusive(edge)]) }
  bounds
}

fn expect_agreement(listed: [Limit], batch: Batch) {
  expect compile(listed).check(batch) == limits.check_naively(listed, batch)
}

test "every pair of edge bounds agrees on every edge reading" {
  bounds = edge_bounds()
  var batch = Batch.new()

  // This many put every value in a whole block, and again among the readings that are left over.
  values = edges + [F64.nan()]
  for i in 0..block_size + values.size { batch.add(7, values[i % values.size]) }
  for low in bounds {
    for high in bounds {
      expect_agreement([Limit { test_number: 7, low, high }], batch)
    }
  }
}

test "any bounds agree on and beside their thresholds" (low: Bound, high: Bound, other: F64) {
  var batch = Batch.new()
  batch.add(1, other)
  for bound in [low, high] {
    if bound is :inclusive(at) | :exclusive(at) {
      for value in [at.nextafter(-infinity), at, at.nextafter(infinity)] { batch.add(1, value) }
    }
  }

  expect_agreement([Limit { test_number: 1, low, high }], batch)
}

test "with no limits, every reading is unknown" {
  var batch = Batch.new()
  for number in 0..100 { batch.add(u32(number), 0.0) }
  expect compile([]).check(batch) == List.filled(100, Verdict.unknown)
}

test "a test that's listed twice goes by its first limit, even if that has no bounds" {
  open = Limit { test_number: 1, low: :missing, high: :missing }
  bounded = Limit { ..open, low: :inclusive(0.0) }
  var batch = Batch.new()
  batch.add(1, 1.0)
  expect compile([open, bounded]).check(batch) == [:unknown]
  expect compile([bounded, open]).check(batch) == [:pass]
}

type Numbering = dense | in_tens | grouped | scattered | at_both_ends

fn Numbering.draw(self, edit rng: random.Rng) -> TestNumber {
  near = rng.below(300)
  u32(match self {
    :dense => near
    :in_tens => 1000 + 10 * near
    :grouped => 100_000 * rng.below(4) + near
    :scattered => rng.below(1 << 32)
    :at_both_ends => if rng.below(2) == 0 { near } else { (1 << 32) - 1 - near }
  })
}

// The limits come unsorted and with repeats, and readings are for listed tests, their neighbors and
// others.
test "tables of any shape agree" (numbering: Numbering, size: u8, readings: u8, seed: u16) {
  var rng = random.new(seed), batch = Batch.new()
  bounds = edge_bounds()
  listed = List.filled_by(size, _ => Limit {
    test_number: numbering.draw(edit rng),
    low: bounds[rng.below(bounds.size)],
    high: bounds[rng.below(bounds.size)],
  })

  var numbers: List<TestNumber> = [0, u32.max_value()]
  for limit in listed {
    numbers.extend([limit.test_number -% 1, limit.test_number, limit.test_number +% 1])
  }

  for _ in 0..readings { numbers.push(numbering.draw(edit rng)) }
  for number in numbers {
    batch.add(number, edges.get(rng.below(edges.size + 2)) else F64.nan())
  }

  expect_agreement(listed, batch)
}

test "every row is found in a table with more rows than the directory has buckets" {
  set_time_limit(120s)

  // Each test passes only its own number, and the gaps between tests widen along the table.
  numbers = List.filled_by(70_000, i => u32(2 * i + i * i / 2))
  table = compile(numbers.map(number => Limit {
    test_number: number,
    low: :inclusive(F64(number)),
    high: :inclusive(F64(number)),
  }))

  var batch = Batch.new(), expected = List<Verdict>()
  for number in numbers {
    batch.add(number, F64(number))
    batch.add(number + 1, F64(number))
    expected.extend([:pass, :unknown])
  }

  expect table.check(batch) == expected
}
