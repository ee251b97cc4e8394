// These are about the columns that the user names. formats.tests covers the others.
const with_station = Columns { station: "result" }

fn marks_in(text: [u8], columns: Columns = with_station) -> List<Mark> {
  var parser = Parser(columns), marks = List<Mark>()
  size = parser.add(text, text.size, part => marks.extend(part.marks))
  parser.finish(text[size..], part => marks.extend(part.marks))
  marks
}

// Puts a cell on line 12, among enough rows for the scanner to see it, and returns the file.
fn with_cell(cell: [u8], ending: Str = "\n") -> List<u8> {
  rows = "100,1.5,P{ending}".repeat(10)
  concat(["test,value, result {ending}{rows}100,1.5,", cell, "{ending}{rows}"])
}

test "the station's verdict is read in any letter case, spaced or quoted" {
  (word, mark) = each(
    ("P", Mark.accepted),
    ("p", :accepted),
    ("PASS", :accepted),
    ("pAsS", :accepted),
    ("F", :rejected),
    ("f", :rejected),
    ("FAIL", :rejected),
    ("Fail", :rejected),
    ("", :blank),
  )
  var expected = List.filled(21, Mark.accepted)
  expected[10] = mark
  cell = each("{word}", " {word}\t", "\"{word}\"", " \" {word} \" ")
  expect marks_in(with_cell(cell, each("\n", "\r\n"))) == expected
}

test "any other verdict stops the file" {
  word =
    each("PASSED", "pas", "FAILS", "PF", "P F", "0", "1", "-", "\u{0}", "\u{10}", "\u{a0}", "Ｐ")
  expect marks_in(with_cell(each("{word}", "\"{word}\""))) fails BadLine {
    line: 12,
    problem: :bad_mark,
  }

  expect marks_in(with_cell(['P', 0xb5])) fails BadLine { line: 12, problem: :bad_mark }
}

test "a named column has to be in the header just once" {
  expect marks_in("\ntest,value,Result\n") fails BadLine { line: 2, problem: :no_column("result") }
  expect marks_in("result,test,value, result\n") fails BadLine {
    line: 1,
    problem: :not_csv(:duplicate_column),
  }
}

test "a column that isn't named isn't read" {
  expect marks_in(with_cell("PASSED"), Columns {}) == []
}
