const readings: [Str; 2] = ["test", "value"]

// This is for a file with the header serial,name,test,value,units.
fn is_note_among_rows(line: [u8]) -> Bool { is_note(line, readings, 2) }

fn is_note_below_test(line: [u8]) -> Bool { is_note(line, readings, 0) }

fn is_note_above_header(line: [u8]) -> Bool { is_note(line, readings, none) }

test "a # with a space or a tab after it, or with no comma, starts a note anywhere" {
  note = each(
    "#",
    "#paused",
    "#8\"",
    "# Lot 4711, fixture 2, 8\" wafers",
    "# probe card,\"A",
    "# probe card,\"A\" changed,100,5,V",
    "# 8\" wafers,x,100,5,V",
    "# one short,x,100,5",
    "# one long,x,100,5,V,",
    "# lid open,x,40,seconds,",
    "# lid open,x,for,40,seconds",
    "# 12,x,100,5,V",
    "#\t12,x,100,5,V",
    "# id,test,value,",
  )
  line = concat([each("", "\u{feff}"), note, each(List<u8>(), [0xb5]), each("", "\n", "\r\n")])
  expect is_note_among_rows(line) and is_note_below_test(line) and is_note_above_header(line)
}

test "a # later in a line starts no note" {
  line = each(" # paused\n", "100,5 # retest\n", "\"#\"\n", "\n")
  expect not is_note_among_rows(line)
    and not is_note_below_test(line)
    and not is_note_above_header(line)
}

test "any other line with a # is a row, unless it's above the header or in the test column" {
  row = each(
    "#12,x,100,5,V",
    "#,, \"100\" ,\" nan\",",
    "#12,\"a,\"\"",
    "#paused,40s",
    "#,,,,",
    "#\u{a0},",
  )
  line = each("", "\u{feff}") + row + each("", "\n", "\r\n")
  expect not is_note_among_rows(line)
  expect is_note_below_test(line) and is_note_above_header(line)
}

test "a header isn't a note, though its first name begins with #" {
  header = each(
    "#,test,value",
    "\u{feff}#of run, \" value\",test ",
    "#,\"a,\"\"b\"\",\",test,value",
    "#,test,value,\"a",
    "#8\" wafers,test,value",
  )
  expect not is_note_above_header(header + each("", "\n", "\r\n"))
}

test "a line is only the header if each name is a whole cell of it" {
  expect is_note_above_header(
    each(
      "#test,value",
      "#,test,values",
      "#,Test,value",
      "#,test",
      "#,\"a,test,value,b\"",
      "#,\"a\"\",test,value",
    )
  )

  names: [Str; 3] = ["test", "low", "high"]
  expect is_note("#,test,low,value", names, none) and not is_note("#,high,low,test", names, none)
}
