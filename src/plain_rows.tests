// formats.tests checks that what the scanner reads is right. These check that it does its share.
const layout = Layout { width: 3, test_column: 1, value_column: 2 }

fn rows_scanned(text: [u8]) -> Size {
  var scanner = Scanner.new(), batch = Batch.new()
  size = scanner.read(text, layout, edit batch)
  expect text[..size].count(byte => byte == '\n') == batch.size()
  batch.size()
}

test "plain rows are scanned, with either line ending" {
  expect rows_scanned(each("uu,1000,1.25e-3\n", "u,1000,1.25e-3\r\n").repeat(100)) == 100
}

test "rows are scanned whatever the encoding of their other cells" {
  for byte in u8(0x80)..=0xff {
    expect rows_scanned(List.filled(8, concat(["µ", [byte], ",1000,1.5e-3\n"])).flatten()) == 8
  }
}

test "scanning stops just before a line that isn't plain" {
  plain = "u,1000,1.5\n".repeat(each(0..70))
  odd = each("\"u\",1,1\n", "u,1,1é\n", "\n", "u,1,x\n", "u,x,1\n")
  expect rows_scanned(plain + odd + "u,1,1\n".repeat(20)) == plain.count("\n")
}
