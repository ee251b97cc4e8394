test "a reading is in the first class that fits" {
  classes = Mark.all.map(mark => Verdict.all.map(verdict => classify(mark, verdict).name).join(" "))

  // The verdicts are pass, too_low, too_high, not_a_number and unknown.
  expect classes == [
    "matched overkill overkill overkill not_compared",
    "escape matched matched matched escape",
    "not_compared overkill overkill overkill not_compared",
  ]
}

type Row = (Mark, Verdict)

// The rows are on lines 1, 2 and so on. `first` is the first one's test number and value.
fn audit_of(rows: [Row], first: Size = 0) -> Audit {
  var batch = Batch.new(), audit = Audit.new()
  for at in first..first + rows.size { batch.add(u32(at), F64(at)) }
  lines = List.filled_by(rows.size, at => at + 1)
  audit.add(batch, lines, rows.map(row => row.0), rows.map(row => row.1))
  audit
}

test "every reading is counted, and the escapes and overkills are listed" {
  audit = audit_of([(:accepted, :pass), (:rejected, :unknown), (:blank, :pass), (:blank, :too_low)])
  expect Class.all.map(class => audit.count(class)) == [1, 1, 1, 1]
  expect audit.overturned == [
    Overturned { line: 2, value: 1.0, test_number: 1, verdict: :unknown, class: :escape },
    Overturned { line: 4, value: 3.0, test_number: 3, verdict: :too_low, class: :overkill },
  ]
}

test "the audits of two parts add up to that of the whole" (first: List<Row>, second: List<Row>) {
  var joined = audit_of(first)
  joined.append(audit_of(second, first.size), first.size)
  expect joined == audit_of(first + second)
  expect joined.readings() == first.size + second.size
}
