// recordings.tests checks that what the scanner reads is right. These check that it does its share.
const layout = Layout { width: 3, test_column: 1, value_column: 2 }

fn rows_scanned(text: [u8], used: Layout = layout) -> Size {
  var scanner = Scanner.new(), batch = Batch.new(), marks = List<Mark>(), units = List<Text>()
  size = scanner.read(text, used, edit batch, edit marks, edit units)
  expect marks.size == if used.station_column is none { 0 } else { batch.size() }
  expect units.size == if used.unit_column is none { 0 } else { batch.size() }
  expect text[..size].count(byte => byte == '\n') == batch.size()
  batch.size()
}

test "plain rows are scanned, with either line ending" {
  expect rows_scanned(each("uu,1000,1.25e-3\n", "u,1000,1.25e-3\r\n").repeat(100)) == 100
}

test "rows are scanned whatever the encoding of their other cells" {
  for byte in u8(0x80)..=0xff {
    expect rows_scanned(List.filled(8, concat(["µ", [byte], ",1000,1.5e-3\n"])).flatten()) == 8
  }
}

test "scanning stops just before a line that isn't plain" {
  plain = "u,1000,1.5\n".repeat(each(0..70))
  odd = each("\"u\",1,1\n", "u,1,1é\n", "\n", "u,1,x\n", "u,x,1\n")
  expect rows_scanned(plain + odd + "u,1,1\n".repeat(20)) == plain.count("\n")
}

test "rows with the station's verdict are scanned, up to one that can't be read" {
  plain = "P,1000,1.5\n fail ,1000,1.5\n,1000,1.5\n".repeat(each(0..30))
  text = plain + "ok,1,1\n" + "P,1,1\n".repeat(20)
  expect rows_scanned(text, Layout { ..layout, station_column: 0 }) == plain.count("\n")
}

test "rows with a unit are scanned, up to one that can't be read" {
  plain = "P,1000,1.5,A1\nF,1000,1.5, µ \n".repeat(each(0..30))
  text = plain + each("P,1,1, \n", "ok,1,1,A1\n") + "P,1,1,A1\n".repeat(20)
  used = Layout { ..layout, width: 4, station_column: 0, unit_column: 3 }
  expect rows_scanned(text, used) == plain.count("\n")
}

test "with the station's columns, cells that are wholly in quotes are scanned too" {
  ending = each("\n", "\r\n")
  used = Layout { ..layout, width: 4, station_column: 0, unit_column: 3 }
  for count in 0..64 {
    plain = "P,1000,1.5,\"W1, 4\"{ending}\"\",\"7\",\"1.5\",\"a\"{ending}".repeat(count / 2)
      + "P,1,1,\"{",x".repeat(count + 1)}\"{ending}"
    for odd in ["\"a\nb\"", "\"a\"\"b\"", "a\"b\"", "\"a\"b", " \"a\"", "\"a\" ", "\"a"] {
      text = "{plain}P,1,1,{odd}{ending}" + "P,1,1,a{ending}".repeat(20)
      expect rows_scanned(text, used) == plain.count("\n")
    }
  }
}

test "the rows before a note are scanned, even if they begin with # too" {
  row = each("u,1000,1.5\n", "#12,1000,1.5\n")
  note = each(
    "#\n",
    "# a,b,c\n",
    "# 8\" wafers\n",
    "#,,,,\n",
    "\u{feff}#\n",
    "#\n1,1\n",
    "# 9,1,1\n",
    "#\t,1,1\n",
    "\u{feff}# 9,1,1\n",
  )
  for count in 0..70 {
    expect rows_scanned(row.repeat(count) + note + row.repeat(20)) == count
  }
}

test "scanning stops at a likely note without looking further" {
  (row, note) = each(("u# ,1000,1.5\n", "#\n"), ("#12,1000,1.5\n", "# a\n"))
  for count in 1..70 {
    var starts: [u16; max_cells + 1] = [0; max_cells + 1]
    text = row.repeat(count) + note + "u,1,1\n".repeat(20)
    expect find_cells(text, false, false, edit starts) == (count, 3 * count)
  }
}
