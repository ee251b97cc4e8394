import tasks

// Returns a few bytes at a time, so that lines span pieces.
fn next_piece(text: [u8], edit at: Size) -> List<u8>? {
  if at == text.size { return none }
  piece = text[at..].first_items(5)
  at += piece.size
  copy piece
}

fn limits_in(text: [u8]) -> List<Limit> {
  var at: Size = 0
  read_limits(() => next_piece(text, edit at))
}

fn recording_in(text: [u8]) -> Recording {
  var at: Size = 0, batch = Batch.new(), lines = List<Int>()
  read_recording(
    () => next_piece(text, edit at),
    part => {
      batch.extend(part.batch.test_numbers, part.batch.values)
      lines.extend(part.lines)
    },
  )

  Recording { batch, lines }
}

test "each kind of bound is read" {
  expect limits_in("test,low,high\n7,>=1.5,<2e3\n0, > -1 ,<=inf\n4294967295,, ") == [
    Limit { test_number: 7, low: :inclusive(1.5), high: :exclusive(2000.0) },
    Limit { test_number: 0, low: :exclusive(-1.0), high: :inclusive(F64.infinity()) },
    Limit { test_number: 4_294_967_295, low: :missing, high: :missing },
  ]
}

test "a bound that isn't clear is refused, and not taken as missing" {
  low = each(
    "1",
    "<1",
    "<=1",
    "=>1",
    "=1",
    ">",
    ">=",
    ">==1",
    ">nan",
    ">=NaN",
    ">1V",
    ">1e999",
    "-",
  )
  expect limits_in("test,low,high\n1,{low},") fails BadLine { line: 2, problem: :bad_low_bound }
  expect limits_in(
    "test,low,high\n1,,{low.replace("<", "*").replace(">", "<").replace("*", ">")}"
  ) fails BadLine { line: 2, problem: :bad_high_bound }
}

test "a test can't be listed twice, however its number is spelled" {
  expect limits_in("test,low,high\n1,,\n2,>0,\n01,>0,") fails BadLine {
    line: 4,
    problem: :repeated_test(2),
  }
}

test "columns are found by name, and each reading keeps its line" {
  recording =
    recording_in("\u{feff}value,unit, test\r\n1.5,\"a,\r\nb\",3\r\n\r\n-INF,c,4\r\nNaN,d,5")
  expect recording.batch.test_numbers == [3, 4, 5]
  expect "{recording.batch.values}" == "{[1.5, -F64.infinity(), F64.nan()]}"
  expect recording.lines == [2, 5, 6]
}

test "a reading that can't be read stops the file" {
  expect recording_in(
    "test,value\n1,1\n1,{each("", "x", "1.5V", "1e999", "0x10")}\n1,1"
  ) fails BadLine { line: 3, problem: :bad_value }
  expect recording_in("test,value\n{each("", "-1", "1.0", "vdd", "4294967296")},1") fails BadLine {
    line: 2,
    problem: :bad_test_number,
  }
}

test "a damaged row or header stops the file" {
  expect recording_in("test,value\n{each("1", "1,1,5")}\n") fails BadLine {
    line: 2,
    problem: :not_csv(:wrong_cell_count),
  }

  expect recording_in("test,value,note\n1,1,\"open\n2,2,x\n") fails BadLine {
    line: 2,
    problem: :not_csv(:unclosed_quote),
  }

  expect recording_in("test,value,value\n") fails BadLine {
    line: 1,
    problem: :not_csv(:duplicate_column),
  }

  expect recording_in("test,value, value\n") fails BadLine {
    line: 1,
    problem: :not_csv(:duplicate_column),
  }

  expect recording_in(each("", "1,2.5\n")) fails BadLine { line: 1, problem: :no_column("test") }
  expect limits_in("\ntest,low\n") fails BadLine { line: 2, problem: :no_column("high") }
}

test "readings come back exactly as they were written" (readings: List<(TestNumber, F64)>) {
  text = "test,value\n" + readings.map(((number, value)) => "{number},{value}\n").join("")
  batch = recording_in(text).batch
  expect batch.test_numbers == readings.map(reading => reading.0)
  for i, (_, value) in readings {
    expect batch.values[i] == value or (batch.values[i].is_nan() and value.is_nan())
  }
}

// Changes one byte of a valid file, or truncates the file there.
test "a damaged file is read or refused, with no panic or hang" (position: u16, new_byte: u8?) {
  var text = copy "test,low,high,value\r\n1,>=1,<2,\"1.5\"\n\n2,,<=-3e2,nan\n".bytes
  at = Int(position) % text.size
  if new_byte is some(byte) { text[at] = byte } else { text.truncate(at) }
  tasks.isolated(limits: tasks.Limits { cpu: :total(1s), memory: 1 << 28 }, () => {
    _ = limits_in(text) catch BadLine(_) {}
    _ = recording_in(text) catch BadLine(_) {}
  })
}
