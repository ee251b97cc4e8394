const readings: [Str; 2] = ["test", "value"]

// This is for a file with the header serial,name,test,value,units.
fn is_note_among_rows(text: [u8], is_last: Bool = true) -> Bool {
  Lines(text, is_last).is_note(0, readings, Shape { width: 5, columns: [2, 3] })
}

fn is_note_above_header(text: [u8], is_last: Bool = true) -> Bool {
  Lines(text, is_last).is_note(0, readings, none)
}

test "a note is free text after a #, which may follow a byte order mark" {
  note = each(
    "#",
    "#paused",
    "# Lot 4711, fixture 2, 8\" wafers",
    "# probe card,\"A",
    "# probe card,\"A\" changed,100,5,V",
    "# 8\" wafers,x,100,5,V",
    "#,,,,",
    "# one short,x,100,5",
    "# one long,x,100,5,V,",
    "# lid open,x,40,seconds,",
    "# lid open,x,for,40,seconds",
    "#test,value",
  )
  text = concat([each("", "\u{feff}"), note, each(List<u8>(), [0xb5]), each("", "\n", "\r\n")])
  expect is_note_among_rows(text) and is_note_above_header(text)
}

test "a # later in a line starts no note" {
  line = each(" # paused\n", "100,5 # retest\n", "\"#\"\n", "\n#\n")
  expect not is_note_among_rows(line) and not is_note_above_header(line)
}

test "a row isn't a note, though its serial begins with #" {
  row = each("#12,x,100,5,V", "#,, \"100\" ,\" nan\",", "#12,\"a,\"\"\n#b\",\"\n100\",5,\"\n\"")
  expect not is_note_among_rows(row + each("", "\n", "\r\n#next"))
}

test "a limit isn't a note, though its name begins with #" {
  (line, is_note) =
    each(("#1,7,>=1,<2", false), ("#1,7,,", false), ("#1,7,1,<2", true), ("#1,7,>1,2", true))
  shape = Shape { width: 4, columns: [1, 2, 3] }
  expect Lines(line, true).is_note(0, ["test", "low", "high"], shape) == is_note
}

test "a header isn't a note, though its first name begins with #" {
  header = each("#,test,value", "\u{feff}# of run, \"value\",test ", "#,\"a\nb\",test,value")
  expect not is_note_above_header(header + each("", "\n# note\n\n1,100,5\n", "\r\n1,100,x\n"))
}

test "a note that names the columns gives way to a header, but not to a row that names them" {
  expect is_note_above_header("# id,test,value\n# note\n \n{each("", "id,", "#,")}test,value\n")
  expect not is_note_above_header("#,test,value,a,b\n{each("1", "#1")},100,5,test,value\n")
}

test "more lines are only asked for if the answer depends on them" {
  expect is_note_among_rows("#12,\"a\nb\",100,5", false) fails CutOff {}
  expect is_note_above_header(each("#,test,value\n# note\n", "#,\"a\n"), false) fails CutOff {}

  expect is_note_among_rows("# card,x,\"A\nA1,x,100,5,V\n", false)
  expect is_note_above_header("# card,\"A\ntest,value\n", false)
}
