// These are about the columns that the user names. formats.tests covers the others.
const with_station = Columns { station: "result" }

fn marks_in(text: [u8], columns: Columns = with_station) -> List<Mark> {
  var parser = Parser(columns), marks = List<Mark>()
  size = parser.add(text, text.size, part => marks.extend(part.marks))
  parser.finish(text[size..], part => marks.extend(part.marks))
  marks
}

// Puts a cell on line 12, among enough rows for the scanner to see it, and returns the file.
fn with_cell(cell: [u8], ending: Str = "\n") -> List<u8> {
  rows = "100,1.5,P{ending}".repeat(10)
  concat(["test,value, result {ending}{rows}100,1.5,", cell, "{ending}{rows}"])
}

test "the station's verdict is read in any letter case, spaced or quoted" {
  (word, mark) = each(
    ("P", Mark.accepted),
    ("p", :accepted),
    ("PASS", :accepted),
    ("pAsS", :accepted),
    ("F", :rejected),
    ("f", :rejected),
    ("FAIL", :rejected),
    ("Fail", :rejected),
    ("", :blank),
  )
  var expected = List.filled(21, Mark.accepted)
  expected[10] = mark
  cell = each("{word}", " {word}\t", "\"{word}\"", " \" {word} \" ")
  expect marks_in(with_cell(cell, each("\n", "\r\n"))) == expected
}

test "any other verdict stops the file" {
  word =
    each("PASSED", "pas", "FAILS", "PF", "P F", "0", "1", "-", "\u{0}", "\u{10}", "\u{a0}", "Ｐ")
  expect marks_in(with_cell(each("{word}", "\"{word}\""))) fails BadLine {
    line: 12,
    problem: :bad_mark,
  }

  expect marks_in(with_cell(['P', 0xb5])) fails BadLine { line: 12, problem: :bad_mark }
}

test "a named column has to be in the header just once" {
  expect marks_in("\ntest,value,Result\n") fails BadLine { line: 2, problem: :no_column("result") }
  expect marks_in("result,test,value, result\n") fails BadLine {
    line: 1,
    problem: :not_csv(:duplicate_column),
  }
}

test "a column that isn't named isn't read" {
  expect marks_in(with_cell("PASSED"), Columns {}) == []
}

// Reads a file with this unit on line 12, and this in an unused cell beside it. Returns that unit.
fn unit_read(cell: [u8], note: [u8] = "", ending: Str = "\n") -> Text {
  rows = "100,1.5,P,,A1{ending}".repeat(10)
  text = concat([
    "test,value,result,note,unit{ending}{rows}100,1.5,P,",
    note,
    ",",
    cell,
    "{ending}{rows}",
  ])

  var parser = Parser(Columns { ..with_station, unit: "unit" }), units = List<Text>()
  size = parser.add(text, text.size, part => units.extend(part.units))
  parser.finish(text[size..], part => units.extend(part.units))
  expect units.size == 21 and (units[..10] + units[11..]).all(unit => unit == "A1")
  units[10]
}

// The last two are the characters that might be taken for a byte that isn't UTF-8.
test "a unit is its cell's text without the spaces around it, whatever is in other cells" {
  unit = each("a1", "07", "W1  4", "µ", "\u{fffd}", "\u{10feb5}")
  cell = each("{unit}", " {unit}\t", " \" {unit} \" ")
  note = each(List<u8>(), [0xb5], ['"', 0xb5, '"'])
  expect unit_read(cell, note, each("\n", "\r\n")) == unit
}

test "a quoted unit may hold anything that CSV allows" {
  expect unit_read("\"W1, \"\"4\"\"\n5\"") == "W1, \"4\"\n5"
}

test "a blank unit stops the file" {
  cell = each("", " \t", "\"\"", "\" \"", "\"\n\"")
  expect unit_read(cell, "", each("\n", "\r\n")) fails BadLine { line: 12, problem: :bad_unit }
}

// Replacing such bytes would make one unit of two that differ only in them.
test "a unit with a byte that isn't UTF-8 stops the file" {
  quote = each("", "\"")
  for byte in u8(0x80)..=0xff {
    expect unit_read(concat([quote, "A", [byte], quote])) fails BadLine {
      line: 12,
      problem: :bad_unit,
    }
  }
}
