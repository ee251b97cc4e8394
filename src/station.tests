test "a reading is in the first class that fits" {
  classes = Mark.all.map(mark => Verdict.all.map(verdict => classify(mark, verdict).name).join(" "))

  // The verdicts are pass, too_low, too_high, not_a_number and unknown.
  expect classes == [
    "matched overkill overkill overkill not_compared",
    "escape matched matched matched escape",
    "not_compared overkill overkill overkill not_compared",
  ]
}

type Row = (Mark, Verdict)

// The rows are on lines 1, 2 and so on. `first` is the first one's test number and value.
fn audit_of(rows: [Row], first: Size = 0) -> Audit {
  var batch = Batch.new(), audit = Audit.new()
  for at in first..first + rows.size { batch.add(u32(at), F64(at)) }
  lines = List.filled_by(rows.size, at => at + 1)
  audit.add(batch, lines, rows.map(row => row.0), rows.map(row => row.1))
  audit
}

test "every reading is counted, and the escapes and overkills are listed" {
  audit = audit_of([(:accepted, :pass), (:rejected, :unknown), (:blank, :pass), (:blank, :too_low)])
  expect Class.all.map(class => audit.count(class)) == [1, 1, 1, 1]
  expect audit.overturned == [
    Overturned { line: 2, value: 1.0, test_number: 1, verdict: :unknown, class: :escape },
    Overturned { line: 4, value: 3.0, test_number: 3, verdict: :too_low, class: :overkill },
  ]
}

test "the audits of two parts add up to that of the whole" (first: List<Row>, second: List<Row>) {
  var joined = audit_of(first)
  joined.append(audit_of(second, first.size), first.size)
  expect joined == audit_of(first + second)
  expect joined.readings() == first.size + second.size
}

test "a test's line adds up all the files, and counts the readings on either bound" {
  listed = [
    Limit { test_number: 20, low: :exclusive(0.0), high: :inclusive(F64.infinity()) },
    Limit { test_number: 3, low: :missing, high: :inclusive(7.0) },
  ]

  var batch = Batch.new(), audit = Audit.new()
  for value in [-0.0, F64.nan(), F64.infinity(), 5e-324, 7.0] { batch.add(20, value) }
  batch.add(3, -F64.infinity())
  marks = [Mark.accepted, :accepted, :rejected, :rejected, :rejected, :rejected]
  audit.add(batch, [1, 2, 3, 4, 5, 6], marks, limits.check_naively(listed, batch))

  audits = List.filled(1000, audit)
  expect test_lines(audits.map(one => one), listed) == [
    "Test 3: escapes 1,000, overkills 0, on a bound 0.",
    "Test 20: escapes 3,000, overkills 2,000, on a bound 2,000.",
  ]
}
