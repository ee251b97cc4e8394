const infinity = F64.infinity()
const nan = F64.nan()

fn judge(low: Bound, high: Bound, value: F64) -> Verdict {
  Limit { test_number: 1, low, high }.judge(value)
}

test "a reading on an inclusive bound passes, and the next one out fails" {
  expect judge(:inclusive(1.0), :inclusive(2.0), each(1.0, 1.5, 2.0)) == :pass
  expect judge(:inclusive(1.0), :inclusive(2.0), 0.9999999999999999) == :too_low
  expect judge(:inclusive(1.0), :inclusive(2.0), 2.0000000000000004) == :too_high
}

test "a reading on an exclusive bound fails, and the next one in passes" {
  expect judge(:exclusive(1.0), :exclusive(2.0), 1.0) == :too_low
  expect judge(:exclusive(1.0), :exclusive(2.0), 2.0) == :too_high
  expect judge(:exclusive(1.0), :exclusive(2.0), each(1.0000000000000002, 1.9999999999999998))
    == :pass
}

test "zero and minus zero are the same number" {
  bound = each(0.0, -0.0)
  value = each(0.0, -0.0)
  expect judge(:inclusive(bound), :inclusive(bound), value) == :pass
  expect judge(:exclusive(bound), :missing, value) == :too_low
  expect judge(:missing, :exclusive(bound), value) == :too_high
}

test "a missing bound doesn't even reject infinity, but an exclusive infinite one does" {
  expect judge(:missing, :inclusive(0.0), -infinity) == :pass
  expect judge(:inclusive(0.0), :missing, infinity) == :pass
  expect judge(:inclusive(0.0), :exclusive(infinity), infinity) == :too_high
}

test "not-a-number never passes" {
  expect judge(each(:missing, :inclusive(0.0), :exclusive(0.0)), :inclusive(1.0), nan)
    == :not_a_number
  expect judge(:inclusive(0.0), :missing, nan) == :not_a_number
}

test "nothing passes between bounds that cross" {
  expect [0.0, 1.5, 3.0].map(value => judge(:inclusive(2.0), :inclusive(1.0), value))
    == [:too_low, :too_low, :too_high]
}

test "a test that isn't listed, or has neither bound, is unknown" {
  limits = [
    Limit { test_number: 9, low: :inclusive(0.0), high: :missing },
    Limit { test_number: 3, low: :missing, high: :missing },
  ]

  var batch = Batch.new()
  for test_number in [u32(9), 3, 4] {
    for value in [1.0, nan] { batch.add(test_number, value) }
  }

  expect check_naively(limits, batch)
    == [:pass, :not_a_number, :unknown, :unknown, :unknown, :unknown]
}
