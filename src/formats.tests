// The limits file, and then what holds of both kinds of file.
import tasks
import ./recordings { one_piece, recording_in }

// Returns a few bytes at a time, so that lines span pieces.
pub fn next_piece(text: [u8], edit at: Size) -> List<u8>? {
  if at == text.size { return none }
  piece = text[at..].first_items(5)
  at += piece.size
  copy piece
}

pub fn limits_in(text: [u8]) -> List<Limit> {
  var at: Size = 0
  read_limits(() => next_piece(text, edit at))
}

test "each kind of bound is read" {
  expect limits_in("test,low,high\n7,>=1.5,<2e3\n0, > -1 ,<=inf\n4294967295,, ") == [
    Limit { test_number: 7, low: :inclusive(1.5), high: :exclusive(2000.0) },
    Limit { test_number: 0, low: :exclusive(-1.0), high: :inclusive(F64.infinity()) },
    Limit { test_number: 4_294_967_295, low: :missing, high: :missing },
  ]
}

test "a bound that isn't clear is refused, and not taken as missing" {
  low = each(
    "1",
    "<1",
    "<=1",
    "=>1",
    "=1",
    ">",
    ">=",
    ">==1",
    ">nan",
    ">=NaN",
    ">1V",
    ">1e999",
    "-",
  )
  expect limits_in("test,low,high\n1,{low},") fails BadLine { line: 2, problem: :bad_low_bound }
  expect limits_in(
    "test,low,high\n1,,{low.replace("<", "*").replace(">", "<").replace("*", ">")}"
  ) fails BadLine { line: 2, problem: :bad_high_bound }
}

test "a limits file needs all three columns" {
  expect limits_in("\ntest,low\n") fails BadLine { line: 2, problem: :no_column("high") }
}

test "a test can't be listed twice, however its number is spelled" {
  expect limits_in("test,low,high\n1,,\n2,>0,\n01,>0,") fails BadLine {
    line: 4,
    problem: :repeated_test(2),
  }
}

test "columns that aren't used may share a name" {
  expect recording_in("test,unit,value,unit\n3,A1,1.5,V\n").batch.values == [1.5]
  expect limits_in("test,low,unit,high,unit\n3,>1,V,,V\n")
    == [Limit { test_number: 3, low: :exclusive(1.0), high: :missing }]
}

test "a line of spaces is blank" {
  expect recording_in(" \ntest,value\n3,1.5\n \t\r\n4,2\n ").lines == [3, 5]
  expect limits_in("{each("", "\u{feff} \n")}test,low,high\n3,,\n \n").size == 1
}

test "spaces around a quoted cell are ignored" {
  expect recording_in("test, \"value\"\n\"3\" , \"1.5\"\n").batch.values == [1.5]
  expect limits_in("test, low, high, name\n3, >1, , \"supply, 5 V\"\n").size == 1
}

// Changes one byte of a valid file, or truncates the file there.
test "a damaged file is read or refused, with no panic or hang" (position: u16, new_byte: u8?) {
  var text = copy "test,low,high,value\r\n1,>=1,<2,\"1.5\"\n\n2,,<=-3e2,nan\n".bytes
  at = Int(position) % text.size
  if new_byte is some(byte) { text[at] = byte } else { text.truncate(at) }
  tasks.isolated(limits: tasks.Limits { cpu: :total(1s), memory: 1 << 28 }, () => {
    _ = limits_in(text) catch BadLine(_) {}
    _ = recording_in(text) catch BadLine(_) {}
  })
}

// This holds both limits and readings.
pub const sample_rows: List<List<Text>> = [
  ["test", "low", "high", "value"],
  ["7", ">=1.5", "", "2.5"],
  ["8", "", "<3", "-4"],
]

// `lines` are those on which the two rows begin.
pub fn expect_sample(text: [u8], lines: [Int]) {
  expect limits_in(text) == [
    Limit { test_number: 7, low: :inclusive(1.5), high: :missing },
    Limit { test_number: 8, low: :missing, high: :exclusive(3.0) },
  ]

  recording = recording_in(text, one_piece)
  expect recording.batch.test_numbers == [7, 8] and recording.batch.values == [2.5, -4.0]
  expect recording.lines == lines
}

fn in_quotes(cell: Str) -> Text { "\"{cell.replace("\"", "\"\"")}\"" }

const other_names: List<Text> = ["unit", "", " unit", "Test", "values", "\"a,b\""]

test "other columns change nothing, wherever they are and whatever they hold" (
  others: List<(u8, u8, Text)>,
) {
  var rows = copy sample_rows
  for (position, name, cell) in others {
    at = Int(position) % (rows[0].size + 1)
    rows[0].insert(at, other_names[Int(name) % other_names.size])
    rows[1].insert(at, "")
    rows[2].insert(at, in_quotes(cell))
  }

  expect_sample(rows.map(row => row.join(",")).join("\n"), [2, 3])
}

// Whether a cell is quoted, and what it holds.
type AnyCell = (Bool, List<u8>)

// Leaves out the bytes that only a quoted cell can hold.
fn well_formed(cell: AnyCell) -> List<u8> {
  (is_quoted, bytes) = cell
  if is_quoted { return concat(["\"", bytes.replace("\"", "\"\""), "\""]) }
  bytes.filter(byte => byte is not ',' | '"' | '\r' | '\n')
}

test "no bytes in other columns or their names change what's read" (
  others: List<(u8, [AnyCell; 3])>,
  has_cr: Bool,
) {
  var rows = sample_rows.map(row => row.map(cell => copy cell.bytes))
  for (position, cells) in others {
    // This column isn't another if it has the name of one that's used.
    name = well_formed(cells[0]).utf8_lossy()
    if sample_rows[0].any(used => name.contains(used)) { continue }

    at = Int(position) % (rows[0].size + 1)
    for i, cell in cells { rows[i].insert(at, well_formed(cell)) }
  }

  // README.md asks for quotes around a first cell that would make its line a note.
  for i, edit row in rows {
    rest = byte_order_marks.strip(row[0]).strip_prefix("#") else continue
    is_tall_header = i == 0 and row.any(cell => cell.has('\n'))
    if rest.starts_with(" ") or rest.starts_with("\t") or is_tall_header {
      row[0] = well_formed((true, row[0]))
    }
  }

  var text = List<u8>(), lines = List<Int>()
  for row in rows {
    lines.push(text.count(byte => byte == '\n') + 1)
    text.extend(concat([row.join(","), if has_cr { "\r\n" } else { "\n" }]))
  }

  expect_sample(text, lines[1..])
}

test "a column's name may look like the start of a UTF-16 file" {
  name = concat([each(byte_order_marks.utf16)[..], "t\u{0}e\u{0}s\u{0}t\u{0}"])
  rows = sample_rows.map(row => concat([name, ",\"\n\",{row.join(",")}\n"]))
  expect_sample(rows.flatten(), [3, 5])
}

test "part of a character doesn't hide the separator, quote or line ending after it" {
  whole = each("é", "€", "😀").bytes
  for size in 1..whole.size {
    cell = well_formed((each(false, true), copy whole[..size]))
    rows = sample_rows.map(row => concat([cell, ",{row.join(",")},", cell, "\n"]))
    expect_sample(rows.flatten(), [2, 3])
  }
}

table Spaces | text: Str {
  nothing    | ""
  space      | " "
  several    | " \t "
}

test "spaces, quotes and blank lines change nothing but the line numbers" (
  cells: [[(Spaces, Bool, Spaces); 4]; 3],
  blank_lines: [List<Spaces>; 3],
  last_line: Spaces,
  has_cr: Bool,
) {
  ending = if has_cr { "\r\n" } else { "\n" }
  var text = "", lines = List<Int>()
  for i, row in sample_rows {
    for spaces in blank_lines[i] { text.add("{spaces.text}{ending}") }
    lines.push(text.count("\n") + 1)
    for column, (before, is_quoted, after) in cells[i] {
      cell = if is_quoted { in_quotes(row[column]) } else { row[column] }
      text.add("{before.text}{cell}{after.text}{if column < 3 { "," } else { ending }}")
    }
  }

  expect_sample(text + last_line.text, lines[1..])
}
