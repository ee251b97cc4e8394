import ./compiled

test "a limit is probed on and beside its bound" {
  probes = at_boundaries([Limit { test_number: 5, low: :exclusive(1.0), high: :missing }])
  expect probes.test_numbers == [5, 5, 5, 5, 5, 5, 5, 5, 4, 6]
  expect probes.values[..3] == [0.9999999999999999, 1.0, 1.0000000000000002]
  expect probes.values[3].is_nan()
  expect probes.values[4..] == [-infinity, infinity, 0.0, 0.0, 0.0, 0.0]
}

test "the checkers agree on the probes of any limits" (listed: List<Limit>) {
  probes = at_boundaries(listed)
  expect compiled.compile(listed).check(probes) == limits.check_naively(listed, probes)
}
