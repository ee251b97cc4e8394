// The limits file, and then what holds of both kinds of file.
import random
import tasks
import ./recordings { Outcome, any_recording, one_piece, outcome_of, pick, recording_in }

// Returns a few bytes at a time, so that lines span pieces.
pub fn next_piece(text: [u8], edit at: Size) -> List<u8>? {
  if at == text.size { return none }
  piece = text[at..].first_items(5)
  at += piece.size
  copy piece
}

fn limits_in(text: [u8]) -> List<Limit> {
  var at: Size = 0
  read_limits(() => next_piece(text, edit at))
}

test "each kind of bound is read" {
  expect limits_in("test,low,high\n7,>=1.5,<2e3\n0, > -1 ,<=inf\n4294967295,, ") == [
    Limit { test_number: 7, low: :inclusive(1.5), high: :exclusive(2000.0) },
    Limit { test_number: 0, low: :exclusive(-1.0), high: :inclusive(F64.infinity()) },
    Limit { test_number: 4_294_967_295, low: :missing, high: :missing },
  ]
}

test "a bound that isn't clear is refused, and not taken as missing" {
  low = each(
    "1",
    "<1",
    "<=1",
    "=>1",
    "=1",
    ">",
    ">=",
    ">==1",
    ">nan",
    ">=NaN",
    ">1V",
    ">1e999",
    "-",
  )
  expect limits_in("test,low,high\n1,{low},") fails BadLine { line: 2, problem: :bad_low_bound }
  expect limits_in(
    "test,low,high\n1,,{low.replace("<", "*").replace(">", "<").replace("*", ">")}"
  ) fails BadLine { line: 2, problem: :bad_high_bound }
}

test "a limits file needs all three columns" {
  expect limits_in("\ntest,low\n") fails BadLine { line: 2, problem: :no_column("high") }
}

test "a test can't be listed twice, however its number is spelled" {
  expect limits_in("test,low,high\n1,,\n2,>0,\n01,>0,") fails BadLine {
    line: 4,
    problem: :repeated_test(2),
  }
}

test "columns that aren't used may share a name" {
  expect recording_in("test,unit,value,unit\n3,A1,1.5,V\n").batch.values == [1.5]
  expect limits_in("test,low,unit,high,unit\n3,>1,V,,V\n")
    == [Limit { test_number: 3, low: :exclusive(1.0), high: :missing }]
}

test "a line of spaces is blank" {
  expect recording_in(" \ntest,value\n3,1.5\n \t\r\n4,2\n ").lines == [3, 5]
  expect limits_in("{each("", "\u{feff} \n")}test,low,high\n3,,\n \n").size == 1
}

test "spaces around a quoted cell are ignored" {
  expect recording_in("test, \"value\"\n\"3\" , \"1.5\"\n").batch.values == [1.5]
  expect limits_in("test, low, high, name\n3, >1, , \"supply, 5 V\"\n").size == 1
}

// Changes one byte of a valid file, or truncates the file there.
test "a damaged file is read or refused, with no panic or hang" (position: u16, new_byte: u8?) {
  var text = copy "test,low,high,value\r\n1,>=1,<2,\"1.5\"\n\n2,,<=-3e2,nan\n".bytes
  at = Int(position) % text.size
  if new_byte is some(byte) { text[at] = byte } else { text.truncate(at) }
  tasks.isolated(limits: tasks.Limits { cpu: :total(1s), memory: 1 << 28 }, () => {
    _ = limits_in(text) catch BadLine(_) {}
    _ = recording_in(text) catch BadLine(_) {}
  })
}

// This holds both limits and readings.
const sample_rows: List<List<Text>> = [
  ["test", "low", "high", "value"],
  ["7", ">=1.5", "", "2.5"],
  ["8", "", "<3", "-4"],
]

// `lines` are those on which the two rows begin.
fn expect_sample(text: [u8], lines: [Int]) {
  expect limits_in(text) == [
    Limit { test_number: 7, low: :inclusive(1.5), high: :missing },
    Limit { test_number: 8, low: :missing, high: :exclusive(3.0) },
  ]

  recording = recording_in(text, one_piece)
  expect recording.batch.test_numbers == [7, 8] and recording.batch.values == [2.5, -4.0]
  expect recording.lines == lines
}

fn in_quotes(cell: Str) -> Text { "\"{cell.replace("\"", "\"\"")}\"" }

const other_names: List<Text> = ["unit", "", " unit", "Test", "values", "\"a,b\""]

test "other columns change nothing, wherever they are and whatever they hold" (
  others: List<(u8, u8, Text)>,
) {
  var rows = copy sample_rows
  for (position, name, cell) in others {
    at = Int(position) % (rows[0].size + 1)
    rows[0].insert(at, other_names[Int(name) % other_names.size])
    rows[1].insert(at, "")
    rows[2].insert(at, in_quotes(cell))
  }

  expect_sample(rows.map(row => row.join(",")).join("\n"), [2, 3])
}

// Whether a cell is quoted, and what it holds.
type AnyCell = (Bool, List<u8>)

// Leaves out the bytes that only a quoted cell can hold.
fn well_formed(cell: AnyCell) -> List<u8> {
  (is_quoted, bytes) = cell
  if is_quoted { return concat(["\"", bytes.replace("\"", "\"\""), "\""]) }
  bytes.filter(byte => byte is not ',' | '"' | '\r' | '\n')
}

test "no bytes in other columns or their names change what's read" (
  others: List<(u8, [AnyCell; 3])>,
  has_cr: Bool,
) {
  var rows = sample_rows.map(row => row.map(cell => copy cell.bytes))
  for (position, cells) in others {
    // This column isn't another if it has the name of one that's used.
    name = well_formed(cells[0]).utf8_lossy()
    if sample_rows[0].any(used => name.contains(used)) { continue }

    at = Int(position) % (rows[0].size + 1)
    for i, cell in cells { rows[i].insert(at, well_formed(cell)) }
  }

  // README.md asks for quotes around a first cell that would make its line a note.
  for i, edit row in rows {
    rest = byte_order_marks.strip(row[0]).strip_prefix("#") else continue
    is_tall_header = i == 0 and row.any(cell => cell.has('\n'))
    if rest.starts_with(" ") or rest.starts_with("\t") or is_tall_header {
      row[0] = well_formed((true, row[0]))
    }
  }

  var text = List<u8>(), lines = List<Int>()
  for row in rows {
    lines.push(text.count(byte => byte == '\n') + 1)
    text.extend(concat([row.join(","), if has_cr { "\r\n" } else { "\n" }]))
  }

  expect_sample(text, lines[1..])
}

test "a column's name may look like the start of a UTF-16 file" {
  name = concat([each(byte_order_marks.utf16)[..], "t\u{0}e\u{0}s\u{0}t\u{0}"])
  rows = sample_rows.map(row => concat([name, ",\"\n\",{row.join(",")}\n"]))
  expect_sample(rows.flatten(), [3, 5])
}

test "part of a character doesn't hide the separator, quote or line ending after it" {
  whole = each("é", "€", "😀").bytes
  for size in 1..whole.size {
    cell = well_formed((each(false, true), copy whole[..size]))
    rows = sample_rows.map(row => concat([cell, ",{row.join(",")},", cell, "\n"]))
    expect_sample(rows.flatten(), [2, 3])
  }
}

table Spaces | text: Str {
  nothing    | ""
  space      | " "
  several    | " \t "
}

test "spaces, quotes and blank lines change nothing but the line numbers" (
  cells: [[(Spaces, Bool, Spaces); 4]; 3],
  blank_lines: [List<Spaces>; 3],
  last_line: Spaces,
  has_cr: Bool,
) {
  ending = if has_cr { "\r\n" } else { "\n" }
  var text = "", lines = List<Int>()
  for i, row in sample_rows {
    for spaces in blank_lines[i] { text.add("{spaces.text}{ending}") }
    lines.push(text.count("\n") + 1)
    for column, (before, is_quoted, after) in cells[i] {
      cell = if is_quoted { in_quotes(row[column]) } else { row[column] }
      text.add("{before.text}{cell}{after.text}{if column < 3 { "," } else { ending }}")
    }
  }

  expect_sample(text + last_line.text, lines[1..])
}

test "a # at the start of an unused first column changes nothing" {
  first = each("#", "#12", "#a b", "\"# a b\"", "\"#\"", "\"\n#\"")
  second = each("", "\"a,b\"", "\"\n#\n\"")
  var rows = sample_rows.map(row => "{first},{second},{row.join(",")}\n")
  height = rows[0].count("\n")

  // A header that doesn't name the columns on its first line can't begin with #.
  if height > 1 { rows[0] = rows[0].trim_prefix("#") }
  expect_sample(rows.join(""), [1 + height, 1 + 2 * height])
}

table NoteStart | text: Str {
  bare          | "#"
  after_bom     | "\u{feff}#"
  stray_quote   | "# 8\" wafers,"
  opening_quote | "# card,\""
  like_a_row    | "#9,,,1"
  like_a_header | "#,test,low,high,value"
}

test "no bytes in notes change anything but the line numbers" (
  written: [List<(NoteStart, List<u8>)>; 4],
  has_cr: Bool,
  has_last_ending: Bool,
) {
  ending = if has_cr { "\r\n" } else { "\n" }
  var text = List<u8>(), lines = List<Int>()
  for i, together in written {
    for (start, bytes) in together {
      var note = concat([start.text, bytes.filter(byte => byte is not '\r' | '\n'), ending])

      // Above the header, a note that names the columns needs a space after its #.
      if i == 0 and note.contains("test") { note = note.replace("#", "# ") }
      text.extend(note)
    }

    lines.push(text.count(byte => byte == '\n') + 1)
    if sample_rows.get(i) is some(row) { text.extend(row.join(",") + ending) }
  }

  if not has_last_ending { text.truncate(text.size - ending.size) }
  expect_sample(text, lines[1..3])
}

test "notes among any rows only move their line numbers" (rows: u8, seed: u16) {
  var rng = random.new(seed)
  clean = any_recording(edit rng, rows, [50, 10_000][rng.below(2)])
  rarity = [2, 30][rng.below(2)]

  // `moved` has each of the clean file's lines in the one with notes.
  var text = List<u8>(), moved = List<Int>(), line_count = 0, quotes = 0
  for line in clean.split('\n') {
    while quotes % 2 == 0 and rng.below(rarity) == 0 {
      note =
        pick(edit rng, ["#", "# 8\" wafers", "# card,\"A", "# ,", "# a,b,c", "#\t,,,", "\u{feff}#"])
      text.extend(note + pick(edit rng, ["\n", "\r\n"]))
      line_count += 1
    }

    text.extend(concat([line, "\n"]))
    line_count += 1
    moved.push(line_count)
    quotes += line.count(byte => byte == '"')
  }

  without_notes = outcome_of(() => recording_in(clean))
  piece_size = [70, 1000, one_piece][rng.below(3)]
  expect outcome_of(() => recording_in(text, piece_size)) == Outcome {
    ..without_notes,
    refusal: none,
    lines: without_notes.lines.map(line => moved[line - 1]),
  }
}

// Each has room for the same rows, which hold both a limit and a reading.
table Header  | text: Str {
  unit_first  | "unit,test,low,high,value,remark"
  hash_first  | "#,test,low,high,value,remark"
  value_first | "value,test,low,high,unit,remark"
  test_first  | "test,unit,low,high,value,remark"
}

// What may follow a row's first two cells.
const good_cells: [Str; 3] = [",>1,,5,x", ",,<=2,nan,\"a,b\"", ",>1,,5,\"\n# a\n#b\n\""]
const bad_cells: [Str; 5] = [",>1,,,x", ",6,,5,x", ",>1,,5", ",>1,,5,x,", ",>1,,5,8\""]

// What a note may say. None of these has test, low, high or value as a whole cell.
const remarks: [Str; 6] = ["", "9,9,>1,,5,x", "9,9,>1,,5,\"bad", "8\"", "a,\"b", "test,40s"]

// Returns a line that the rule makes a note, at this place in a file.
fn any_note(edit rng: random.Rng, takes_any_remark: Bool) -> Text {
  remark = pick(edit rng, remarks)
  old_header = Header.all[rng.below(Header.all.size)].text
  pick(edit rng, ["#", "#", "\u{feff}#"]) + match rng.below(4) {
    0 => remark.replace(",", ";")
    1 => pick(edit rng, [" ", "\t"]) + old_header
    2 if takes_any_remark => remark
    else => pick(edit rng, [" ", "\t"]) + remark
  }
}

fn limits_outcome(text: [u8]) -> (BadLine?, List<Limit>) {
  (none, limits_in(text) catch bad { return (bad, []) })
}

fn as_refused(bad: BadLine, text: Str) -> BadLine {
  if not text.lines()[bad.line - 1].starts_with("#") { return bad }
  BadLine { ..bad, problem: :maybe_a_note(bad.problem) }
}

// The twin has a blank line for each note, and a letter for the # that begins any other line. So
// what's right doesn't depend on any code that knows about notes.
test "a file is read or refused just as its twin with no notes and no leading # is" (
  header: Header,
  has_cr: Bool,
  seed: u32,
) {
  var rng = random.new(seed), text = List<Text>(), twin = List<Text>()
  for _ in 0..rng.below(4) {
    text.push(any_note(edit rng, takes_any_remark: true))
    twin.push("")
  }

  text.push(header.text)
  twin.push(header.text.replace("#", "U"))

  rarity = [2, 12][rng.below(2)]
  hash_rarity = if header is :unit_first | :hash_first { [1, 3, 50][rng.below(3)] } else { 50 }
  for number in 0..40 {
    while rng.below(rarity) == 0 {
      text.push(any_note(edit rng, takes_any_remark: header is :test_first))
      twin.push("")
    }

    // Most rows are plain, so that the scanner meets the notes.
    cells = match rng.below(60) {
      0 => pick(edit rng, bad_cells)
      1..=6 => pick(edit rng, good_cells)
      else => "{good_cells[0]}"
    }

    has_hash = header is not :test_first and rng.below(hash_rarity) == 0
    text.push("{if has_hash { "#" } else { "" }}{number},{number}{cells}")
    twin.push("{if has_hash { "U" } else { "" }}{number},{number}{cells}")
  }

  ending = if has_cr { "\r\n" } else { "\n" }
  (noted, clean) = (text.join(ending), twin.join(ending))

  // A refusal also says whether its row begins with #.
  (bad_limit, listed) = limits_outcome(clean)
  expect limits_outcome(noted) == (bad_limit.map(bad => as_refused(bad, noted)), listed)

  of_twin = outcome_of(() => recording_in(clean))
  expect outcome_of(() => recording_in(noted, [70, one_piece][rng.below(2)]))
    == Outcome { ..of_twin, refusal: of_twin.refusal.map(bad => as_refused(bad, noted)) }
}

test "a file in which any one line ends in a lone CR is refused at that line" (
  header: Header,
  has_cr: Bool,
  seed: u32,
) {
  var rng = random.new(seed), lines = List<Text>()
  for number in 0..8 {
    while rng.below(2) == 0 {
      lines.push(any_note(edit rng, takes_any_remark: number == 0 or header is :test_first))
    }

    lines.push(if number == 0 { "{header.text}" } else { "{number},{number}{good_cells[0]}" })
  }

  lines.push(any_note(edit rng, takes_any_remark: false))

  ending = if has_cr { "\r\n" } else { "\n" }
  for line in 1..=lines.size {
    text = "{lines[..line].join(ending)}\r{lines[line..].join(ending)}"
    expect limits_outcome(text).0?.line == line
    expect outcome_of(() => recording_in(text, one_piece)).refusal?.line == line
  }
}
