import ./formats

// Two whole blocks, and some readings that are left over.
const size = 2 * 64 + 5

test "one reading that didn't pass is counted wherever it is in a batch" {
  verdict = each(Verdict.too_low, :too_high, :not_a_number, :unknown)
  var batch = Batch.new()
  for at in 0..size { batch.add(u32(at), 0.0) }
  for at in 0..size {
    var verdicts = List.filled(size, Verdict.pass), expected: List<Int> = [size - 1, 0, 0, 0, 0]
    verdicts[at] = verdict
    expected[Int(verdict)] = 1

    var findings = Findings(shows_all: false), unknown = UnknownTests.new()
    findings.add(batch, verdicts, verdicts, _ => 0)
    expect findings.tally("a")
      == Tally { name: "a", readings: size, by_verdict: expected, differences: 0 }

    unknown.add(batch, verdicts)
    expect unknown.lines().join("\n")
      == if verdict is :unknown { "Test {at} has no limits: 1 reading unknown." } else { "" }
  }
}

fn described(value: F64) -> Text {
  Outcome { line: 1, value, test_number: 7, naive: :pass, compiled: :too_low }.describe()
}

test "a difference on minus zero isn't reported as one on zero" {
  expect described(-0.0) == "test 7, value -0: DIFFERS, naive says pass, compiled says too_low"
}

test "the value that's reported reads back as the very same number" (drawn: F64) {
  for value in [drawn, -drawn] {
    printed = described(value).trim_prefix("test 7, value ").cut(':').0
    read = formats.parse_number(printed) else panic("it isn't a number")
    expect read.bits() == value.bits() or (read.is_nan() and value.is_nan())
  }
}
