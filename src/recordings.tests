// The parser of readings: first its own two columns, and then those that the user names.
// formats.tests and notes.tests have what holds of the limits too.
import random
import ./formats { next_piece }

// A piece of this size holds any of the tests' files.
pub const one_piece = 1 << 20

const with_station = Columns { station: "result" }
const with_units = Columns { ..with_station, unit: "unit" }

fn Recording.extend(edit self, part: Recording, columns: Columns) {
  expect part.lines.size == part.batch.size()
  expect part.marks.size == if columns.station is none { 0 } else { part.lines.size }
  expect part.units.size == if columns.unit is none { 0 } else { part.lines.size }
  for i, line in part.lines { @add(part.batch.test_numbers[i], part.batch.values[i], line) }
  @marks.extend(part.marks)
  @units.extend(part.units)
}

// Feeds a file to a parser, `piece_size` more bytes at a time, and returns all that it read.
pub fn recording_in(text: [u8], piece_size: Size = 5, columns: Columns = Columns {}) -> Recording {
  var parser = Parser(columns), all = Recording.new(), at: Size = 0
  for end in piece_size..text.size + piece_size by piece_size {
    at += parser.add(text[at..min(end, text.size)], text.size, part => all.extend(part, columns))
  }

  parser.finish(text[at..], part => all.extend(part, columns))
  all
}

// A refusal or the readings, in a form that can be compared, and that tells minus zero from zero.
pub data Outcome {
  refusal: BadLine? = none,
  lines: List<Int> = [],
  test_numbers: List<TestNumber> = [],
  value_bits: List<u64> = [],
  marks: List<Mark> = [],
  units: List<Text> = [],
}

pub fn outcome_of(read: fn() -> Recording fails BadLine) -> Outcome {
  all = read() catch bad { return Outcome { refusal: bad } }
  Outcome {
    lines: all.lines,
    test_numbers: all.batch.test_numbers,
    value_bits: all.batch.values.map(value => value.bits()),
    marks: all.marks,
    units: all.units,
  }
}

test "columns are found by name, and each reading keeps its line" {
  recording =
    recording_in("\u{feff}value,unit, test\r\n1.5,\"a,\r\nb\",3\r\n\r\n-INF,c,4\r\nNaN,d,5")
  expect recording.batch.test_numbers == [3, 4, 5]
  expect "{recording.batch.values}" == "{[1.5, -F64.infinity(), F64.nan()]}"
  expect recording.lines == [2, 5, 6]
}

test "a line with more than spaces isn't blank" {
  expect recording_in("test,value\n3,1.5\n {each("4", "\"\"", "\u{0}")} \n") fails BadLine {
    line: 3,
    problem: :not_csv(:wrong_cell_count),
  }
}

test "a reading that can't be read stops the file" {
  expect recording_in(
    "test,value\n1,1\n1,{each("", "x", "1.5V", "1e999", "0x10")}\n1,1"
  ) fails BadLine { line: 3, problem: :bad_value }
  expect recording_in("test,value\n{each("", "-1", "1.0", "vdd", "4294967296")},1") fails BadLine {
    line: 2,
    problem: :bad_test_number,
  }
}

test "a damaged row or header stops the file" {
  expect recording_in("test,value\n{each("1", "1,1,5")}\n") fails BadLine {
    line: 2,
    problem: :not_csv(:wrong_cell_count),
  }

  expect recording_in("test,value,other\n1,1,\"open\n2,2,x\n") fails BadLine {
    line: 2,
    problem: :not_csv(:unclosed_quote),
  }

  expect recording_in("test,value,value\n") fails BadLine {
    line: 1,
    problem: :not_csv(:duplicate_column),
  }

  expect recording_in("test,value, value\n") fails BadLine {
    line: 1,
    problem: :not_csv(:duplicate_column),
  }

  expect recording_in(each("", "1,2.5\n")) fails BadLine { line: 1, problem: :no_column("test") }
}

test "a short row isn't made up for by a long one" {
  padding = "3,3,3\n".repeat(20)
  expect recording_in(
    "test,value,unit\n{padding}{each("1,1\n2,2,2,2", "1,1,1,1\n2,2", "1\n1,1")}\n{padding}",
    one_piece,
  ) fails BadLine { line: 22, problem: :not_csv(:wrong_cell_count) }
}

// Rows follow the damaged one so that the scanner, which needs a whole block, gets to see it.
test "no byte beyond ASCII is let into a reading, wherever it's put" {
  (before, cell, after) = each(("", "100", ",1.5"), ("100,", "-1.25e-03", ""))
  rows = "100,1.5\n".repeat(8)
  for byte in u8(0x80)..=0xff {
    for at in 0..=cell.size {
      for rest in [at, min(at + 1, cell.size)] {
        text = concat([
          "test,value\n{rows}{before}{cell[..at]}",
          [byte],
          "{cell[rest..]}{after}\n{rows}",
        ])
        expect outcome_of(() => recording_in(text, one_piece)).refusal?.line == 10
      }
    }
  }
}

test "readings come back exactly as they were written" (readings: List<(TestNumber, F64)>) {
  text = "test,value\n" + readings.map(((number, value)) => "{number},{value}\n").join("")
  batch = recording_in(text).batch
  expect batch.test_numbers == readings.map(reading => reading.0)
  for i, (_, value) in readings {
    expect batch.values[i] == value or (batch.values[i].is_nan() and value.is_nan())
  }
}

// The plain version of `recording_in`, which passes every line to the CSV reader.
fn plain_recording_in(text: [u8]) -> Recording {
  var at: Size = 0, recording = Recording.new()
  formats.each_row(() => next_piece(text, edit at), ["test", "value"], (line, cells, columns) => {
    test_number = formats.parse_test_number(cells[columns[0]])
      else fail BadLine { line, problem: :bad_test_number }
    value = formats.parse_number(cells[columns[1]]) else fail BadLine { line, problem: :bad_value }
    recording.add(test_number, value, line)
  })

  recording
}

fn expect_plain_outcome(text: [u8], piece_size: Size) {
  expect outcome_of(() => recording_in(text, piece_size))
    == outcome_of(() => plain_recording_in(text))
}

pub fn pick(edit rng: random.Rng, choices: [Str]) -> Text { choices[rng.below(choices.size)] }

// Returns a valid recording, in which about one cell or line in `odd` is written in an unusual way.
pub fn any_recording(edit rng: random.Rng, rows: Int, odd: Int) -> List<u8> {
  width = [2, 2, 3, 4, 4, 40][rng.below(6)]
  test_column = rng.below(width)
  value_column = (test_column + 1 + rng.below(width - 1)) % width
  ending = pick(edit rng, ["\n", "\r\n"])
  var text = ""
  for row in 0..=rows {
    for column in 0..width {
      var cell = if column == test_column {
        if row == 0 { "test" } else { "{rng.below(1 << rng.below(33))}" }
      } else if column == value_column {
        value = F64(rng.below(2000) - 1000) / 10.0.powi(rng.below(12))
        if row == 0 { "value" } else if rng.below(odd) == 0 { "nan" } else { "{value}" }
      } else if row > 0 and rng.below(odd) == 0 {
        pick(edit rng, ["é", "a b"])
      } else {
        if row == 0 { "other {column}" } else { "u".repeat(rng.below(3) * rng.below(8)) }
      }

      if rng.below(odd) == 0 {
        is_unused = row > 0 and column != test_column and column != value_column
        quoted = if is_unused { "\"\n1,1\n{",".repeat(width - 1)}\"\"\n\"" } else { "\"{cell}\"" }
        cell = pick(edit rng, [quoted, " {cell}\t"])
      }

      text.add(if column == 0 { cell } else { ",{cell}" })
    }

    text.add(
      if rng.below(odd) > 0 { ending } else { pick(edit rng, ["\n", "\r\n", "\n\n", "\r\n\r\n"]) }
    )
  }

  text.into_bytes()
}

test "generated recordings are read as the CSV reader alone reads them" (rows: u8, seed: u16) {
  var rng = random.new(seed)
  text = any_recording(edit rng, rows, [3, 50, 10_000][rng.below(3)])
  expect recording_in(text, one_piece).lines.size == rows
  expect_plain_outcome(text, [70, 1000, one_piece][rng.below(3)])
}

test "a long recording is read as the CSV reader alone reads it" {
  var rng = random.new(1)
  expect_plain_outcome(any_recording(edit rng, 3 * 1024, 10_000), 1 << 16)
  expect_plain_outcome("test,value\n" + "1,2\n".repeat(3 * 1024), 1 << 16)
  expect_plain_outcome(
    "test,value{",".repeat(3000)}\n" + "1,2{",".repeat(3000)}\n".repeat(3),
    1 << 16,
  )
}

test "a byte that's changed anywhere in a block has the same effect as for the CSV reader alone" {
  ending = each("\n", "\r\n")
  new_byte = each(u8(','), '\n', '\r', '"', ' ', 'e', 0, 0xc3)
  valid = "unit,test,value{ending}" + "u,100,1.25{ending}".repeat(24)
  for at in 0..160 {
    var text = copy valid.bytes
    text[at] = new_byte
    expect_plain_outcome(text, one_piece)
  }
}

fn marks_in(text: [u8]) -> List<Mark> { recording_in(text, one_piece, with_station).marks }

// Puts a cell on line 12, among enough rows for the scanner to see it, and returns the file.
fn with_cell(cell: [u8], ending: Str = "\n") -> List<u8> {
  rows = "100,1.5,P{ending}".repeat(10)
  concat(["test,value, result {ending}{rows}100,1.5,", cell, "{ending}{rows}"])
}

test "the station's verdict is read in any letter case, spaced or quoted" {
  (word, mark) = each(
    ("P", Mark.accepted),
    ("p", :accepted),
    ("PASS", :accepted),
    ("pAsS", :accepted),
    ("F", :rejected),
    ("f", :rejected),
    ("FAIL", :rejected),
    ("Fail", :rejected),
    ("", :blank),
  )
  var expected = List.filled(21, Mark.accepted)
  expected[10] = mark
  cell = each("{word}", " {word}\t", "\"{word}\"", " \" {word} \" ")
  expect marks_in(with_cell(cell, each("\n", "\r\n"))) == expected
}

test "any other verdict stops the file" {
  word =
    each("PASSED", "pas", "FAILS", "PF", "P F", "0", "1", "-", "\u{0}", "\u{10}", "\u{a0}", "Ｐ")
  expect marks_in(with_cell(each("{word}", "\"{word}\""))) fails BadLine {
    line: 12,
    problem: :bad_mark,
  }

  expect marks_in(with_cell(['P', 0xb5])) fails BadLine { line: 12, problem: :bad_mark }
}

test "a named column has to be in the header just once" {
  expect marks_in("\ntest,value,Result\n") fails BadLine { line: 2, problem: :no_column("result") }
  expect marks_in("result,test,value, result\n") fails BadLine {
    line: 1,
    problem: :not_csv(:duplicate_column),
  }
}

test "a row that begins with # is refused if the station's column is first" {
  rows = "P,100,1.5\n".repeat(10)
  expect marks_in("result,test,value\n{rows}# F,100,1.5\n{rows}") == List.filled(20, Mark.accepted)
  expect marks_in("result,test,value\n{rows}#F,100,1.5\n{rows}") fails BadLine {
    line: 12,
    problem: :maybe_a_note(:bad_mark),
  }
}

test "a bad verdict stops the file, though its row begins with #" {
  expect marks_in("serial,test,value,result\n#12,100,1.5,PASSED\n") fails BadLine {
    line: 2,
    problem: :maybe_a_note(:bad_mark),
  }
}

test "a column that isn't named isn't read" {
  expect recording_in(with_cell("PASSED"), one_piece).marks == []
}

// Reads a file with this unit on line 12, and this in an unused cell beside it. Returns that unit.
fn unit_read(cell: [u8], unused: [u8] = "", ending: Str = "\n") -> Text {
  rows = "100,1.5,P,,A1{ending}".repeat(10)
  text = concat([
    "test,value,result,unused,unit{ending}{rows}100,1.5,P,",
    unused,
    ",",
    cell,
    "{ending}{rows}",
  ])

  units = recording_in(text, one_piece, with_units).units
  expect units.size == 21 and (units[..10] + units[11..]).all(unit => unit == "A1")
  units[10]
}

// The last two are the characters that might be taken for a byte that isn't UTF-8.
test "a unit is its cell's text without the spaces around it, whatever is in other cells" {
  unit = each("a1", "07", "W1  4", "µ", "\u{fffd}", "\u{10feb5}")
  cell = each("{unit}", " {unit}\t", " \" {unit} \" ")
  unused = each(List<u8>(), [0xb5], ['"', 0xb5, '"'])
  expect unit_read(cell, unused, each("\n", "\r\n")) == unit
}

test "a quoted unit may hold anything that CSV allows" {
  expect unit_read("\"W1, \"\"4\"\"\n5\"") == "W1, \"4\"\n5"
}

test "a blank unit stops the file" {
  cell = each("", " \t", "\"\"", "\" \"", "\"\n\"")
  expect unit_read(cell, "", each("\n", "\r\n")) fails BadLine { line: 12, problem: :bad_unit }
}

// Replacing such bytes would make one unit of two that differ only in them.
test "a unit with a byte that isn't UTF-8 stops the file" {
  quote = each("", "\"")
  for byte in u8(0x80)..=0xff {
    expect unit_read(concat([quote, "A", [byte], quote])) fails BadLine {
      line: 12,
      problem: :bad_unit,
    }
  }
}

// The scanner needs 64 bytes. These lines are shorter, so in small pieces it reads none of them.
fn expect_same_without_scanner(text: [u8]) {
  expect outcome_of(() => recording_in(text, one_piece, with_units))
    == outcome_of(() => recording_in(text, 1, with_units))
}

test "a byte that's changed among quoted cells has the same effect as for the CSV reader alone" {
  ending = each("\n", "\r\n")
  new_byte = each(u8(','), '\n', '\r', '"', ' ', 'e', 0, 0xc3)
  header = "unit,test,value,result{ending}"
  valid = header + "\"W1, 4\",100,\"1.25\",P{ending}u,\"7\",1e3,\"\"{ending}".repeat(7)
  for at in header.size..header.size + 150 {
    var text = copy valid.bytes
    text[at] = new_byte
    expect_same_without_scanner(text)
  }
}

test "generated rows with quotes are read as the CSV reader alone reads them" (seed: u32) {
  var rng = random.new(seed)
  columns = [
    ("unit", ["A1", "µ ", "W1, 4", ",", "a\"b", "a\nb"]),
    ("test", ["1", "100", " 7", "12345678", "123456789", "0"]),
    ("value", ["1.5", "-2e-3", "5", "nan", " 1", "1e5"]),
    ("result", ["P", "fail", "", " ", "Pass ", "F"]),
    ("unused", ["", "x", ",,", "", "\"", "\r"]),
  ]

  var order = [0, 1, 2, 3, 4]
  rng.shuffle(edit order)
  ending = ["\n", "\r\n"][rng.below(2)]
  var text = order.map(column => columns[column].0).join(",") + ending
  for _ in 0..40 {
    // Most rows have only the first four of each column's cells, which the scanner can read.
    choices = if rng.below(8) == 0 { 6 } else { 4 }
    cells: List<Text> = order.map(column => {
      cell = columns[column].1[rng.below(choices)]
      needs_quotes = cell.bytes.any(byte => byte is ',' | '"' | '\r' | '\n')
      if needs_quotes or rng.below(3) == 0 { "\"{cell.replace("\"", "\"\"")}\"" } else { "{cell}" }
    })

    text.add(cells.join(",") + ending)
  }

  expect recording_in(text, one_piece, with_units).lines.size == 40
  expect_same_without_scanner(text)

  var damaged = text.into_bytes()
  damaged[rng.below(damaged.size)] = [u8('"'), ',', '\n', '\r', ' '][rng.below(5)]
  expect_same_without_scanner(damaged)
}
