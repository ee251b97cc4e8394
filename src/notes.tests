// The rule for one line, and then notes in whole files of both kinds.
import random
import ./formats { BadLine, expect_sample, limits_in, sample_rows }
import ./limits { Limit }
import ./recordings { Outcome, any_recording, one_piece, outcome_of, pick, recording_in }

const readings: [Str; 2] = ["test", "value"]

// This is for a file with the header serial,name,test,value,units.
fn is_note_among_rows(line: [u8]) -> Bool { is_note(line, readings, 2) }

fn is_note_below_test(line: [u8]) -> Bool { is_note(line, readings, 0) }

fn is_note_above_header(line: [u8]) -> Bool { is_note(line, readings, none) }

test "a # with a space or a tab after it, or with no comma, starts a note anywhere" {
  note = each(
    "#",
    "#paused",
    "#8\"",
    "# Lot 4711, fixture 2, 8\" wafers",
    "# probe card,\"A",
    "# probe card,\"A\" changed,100,5,V",
    "# 8\" wafers,x,100,5,V",
    "# one short,x,100,5",
    "# one long,x,100,5,V,",
    "# lid open,x,40,seconds,",
    "# lid open,x,for,40,seconds",
    "# 12,x,100,5,V",
    "#\t12,x,100,5,V",
    "# id,test,value,",
  )
  line = concat([each("", "\u{feff}"), note, each(List<u8>(), [0xb5]), each("", "\n", "\r\n")])
  expect is_note_among_rows(line) and is_note_below_test(line) and is_note_above_header(line)
}

test "a # later in a line starts no note" {
  line = each(" # paused\n", "100,5 # retest\n", "\"#\"\n", "\n")
  expect not is_note_among_rows(line)
    and not is_note_below_test(line)
    and not is_note_above_header(line)
}

test "any other line with a # is a row, unless it's above the header or in the test column" {
  row = each(
    "#12,x,100,5,V",
    "#,, \"100\" ,\" nan\",",
    "#12,\"a,\"\"",
    "#paused,40s",
    "#,,,,",
    "#\u{a0},",
  )
  line = each("", "\u{feff}") + row + each("", "\n", "\r\n")
  expect not is_note_among_rows(line)
  expect is_note_below_test(line) and is_note_above_header(line)
}

test "a header isn't a note, though its first name begins with #" {
  header = each(
    "#,test,value",
    "\u{feff}#of run, \" value\",test ",
    "#,\"a,\"\"b\"\",\",test,value",
    "#,test,value,\"a",
    "#8\" wafers,test,value",
  )
  expect not is_note_above_header(header + each("", "\n", "\r\n"))
}

test "a line is only the header if each name is a whole cell of it" {
  expect is_note_above_header(
    each(
      "#test,value",
      "#,test,values",
      "#,Test,value",
      "#,test",
      "#,\"a,test,value,b\"",
      "#,\"a\"\",test,value",
    )
  )

  names: [Str; 3] = ["test", "low", "high"]
  expect is_note("#,test,low,value", names, none) and not is_note("#,high,low,test", names, none)
}

test "a # at the start of an unused first column changes nothing" {
  first = each("#", "#12", "#a b", "\"# a b\"", "\"#\"", "\"\n#\"")
  second = each("", "\"a,b\"", "\"\n#\n\"")
  var rows = sample_rows.map(row => "{first},{second},{row.join(",")}\n")
  height = rows[0].count("\n")

  // A header that doesn't name the columns on its first line can't begin with #.
  if height > 1 { rows[0] = rows[0].trim_prefix("#") }
  expect_sample(rows.join(""), [1 + height, 1 + 2 * height])
}

table NoteStart | text: Str {
  bare          | "#"
  after_bom     | "\u{feff}#"
  stray_quote   | "# 8\" wafers,"
  opening_quote | "# card,\""
  like_a_row    | "#9,,,1"
  like_a_header | "#,test,low,high,value"
}

test "no bytes in notes change anything but the line numbers" (
  written: [List<(NoteStart, List<u8>)>; 4],
  has_cr: Bool,
  has_last_ending: Bool,
) {
  ending = if has_cr { "\r\n" } else { "\n" }
  var text = List<u8>(), lines = List<Int>()
  for i, together in written {
    for (start, bytes) in together {
      var note = concat([start.text, bytes.filter(byte => byte is not '\r' | '\n'), ending])

      // Above the header, a note that names the columns needs a space after its #.
      if i == 0 and note.contains("test") { note = note.replace("#", "# ") }
      text.extend(note)
    }

    lines.push(text.count(byte => byte == '\n') + 1)
    if sample_rows.get(i) is some(row) { text.extend(row.join(",") + ending) }
  }

  if not has_last_ending { text.truncate(text.size - ending.size) }
  expect_sample(text, lines[1..3])
}

test "notes among any rows only move their line numbers" (rows: u8, seed: u16) {
  var rng = random.new(seed)
  clean = any_recording(edit rng, rows, [50, 10_000][rng.below(2)])
  rarity = [2, 30][rng.below(2)]

  // `moved` has each of the clean file's lines in the one with notes.
  var text = List<u8>(), moved = List<Int>(), line_count = 0, quotes = 0
  for line in clean.split('\n') {
    while quotes % 2 == 0 and rng.below(rarity) == 0 {
      note =
        pick(edit rng, ["#", "# 8\" wafers", "# card,\"A", "# ,", "# a,b,c", "#\t,,,", "\u{feff}#"])
      text.extend(note + pick(edit rng, ["\n", "\r\n"]))
      line_count += 1
    }

    text.extend(concat([line, "\n"]))
    line_count += 1
    moved.push(line_count)
    quotes += line.count(byte => byte == '"')
  }

  without_notes = outcome_of(() => recording_in(clean))
  piece_size = [70, 1000, one_piece][rng.below(3)]
  expect outcome_of(() => recording_in(text, piece_size)) == Outcome {
    ..without_notes,
    refusal: none,
    lines: without_notes.lines.map(line => moved[line - 1]),
  }
}

// Each has room for the same rows, which hold both a limit and a reading.
table Header  | text: Str {
  unit_first  | "unit,test,low,high,value,remark"
  hash_first  | "#,test,low,high,value,remark"
  value_first | "value,test,low,high,unit,remark"
  test_first  | "test,unit,low,high,value,remark"
}

// What may follow a row's first two cells.
const good_cells: [Str; 3] = [",>1,,5,x", ",,<=2,nan,\"a,b\"", ",>1,,5,\"\n# a\n#b\n\""]
const bad_cells: [Str; 5] = [",>1,,,x", ",6,,5,x", ",>1,,5", ",>1,,5,x,", ",>1,,5,8\""]

// What a note may say. None of these has test, low, high or value as a whole cell.
const remarks: [Str; 6] = ["", "9,9,>1,,5,x", "9,9,>1,,5,\"bad", "8\"", "a,\"b", "test,40s"]

// Returns a line that the rule makes a note, at this place in a file.
fn any_note(edit rng: random.Rng, takes_any_remark: Bool) -> Text {
  remark = pick(edit rng, remarks)
  old_header = Header.all[rng.below(Header.all.size)].text
  pick(edit rng, ["#", "#", "\u{feff}#"]) + match rng.below(4) {
    0 => remark.replace(",", ";")
    1 => pick(edit rng, [" ", "\t"]) + old_header
    2 if takes_any_remark => remark
    else => pick(edit rng, [" ", "\t"]) + remark
  }
}

fn limits_outcome(text: [u8]) -> (BadLine?, List<Limit>) {
  (none, limits_in(text) catch bad { return (bad, []) })
}

fn as_refused(bad: BadLine, text: Str) -> BadLine {
  if not text.lines()[bad.line - 1].starts_with("#") { return bad }
  BadLine { ..bad, problem: :maybe_a_note(bad.problem) }
}

// The twin has a blank line for each note, and a letter for the # that begins any other line. So
// what's right doesn't depend on any code that knows about notes.
test "a file is read or refused just as its twin with no notes and no leading # is" (
  header: Header,
  has_cr: Bool,
  seed: u32,
) {
  var rng = random.new(seed), text = List<Text>(), twin = List<Text>()
  for _ in 0..rng.below(4) {
    text.push(any_note(edit rng, takes_any_remark: true))
    twin.push("")
  }

  text.push(header.text)
  twin.push(header.text.replace("#", "U"))

  rarity = [2, 12][rng.below(2)]
  hash_rarity = if header is :unit_first | :hash_first { [1, 3, 50][rng.below(3)] } else { 50 }
  for number in 0..40 {
    while rng.below(rarity) == 0 {
      text.push(any_note(edit rng, takes_any_remark: header is :test_first))
      twin.push("")
    }

    // Most rows are plain, so that the scanner meets the notes.
    cells = match rng.below(60) {
      0 => pick(edit rng, bad_cells)
      1..=6 => pick(edit rng, good_cells)
      else => "{good_cells[0]}"
    }

    has_hash = header is not :test_first and rng.below(hash_rarity) == 0
    text.push("{if has_hash { "#" } else { "" }}{number},{number}{cells}")
    twin.push("{if has_hash { "U" } else { "" }}{number},{number}{cells}")
  }

  ending = if has_cr { "\r\n" } else { "\n" }
  (noted, clean) = (text.join(ending), twin.join(ending))

  // A refusal also says whether its row begins with #.
  (bad_limit, listed) = limits_outcome(clean)
  expect limits_outcome(noted) == (bad_limit.map(bad => as_refused(bad, noted)), listed)

  of_twin = outcome_of(() => recording_in(clean))
  expect outcome_of(() => recording_in(noted, [70, one_piece][rng.below(2)]))
    == Outcome { ..of_twin, refusal: of_twin.refusal.map(bad => as_refused(bad, noted)) }
}

test "a file in which any one line ends in a lone CR is refused at that line" (
  header: Header,
  has_cr: Bool,
  seed: u32,
) {
  var rng = random.new(seed), lines = List<Text>()
  for number in 0..8 {
    while rng.below(2) == 0 {
      lines.push(any_note(edit rng, takes_any_remark: number == 0 or header is :test_first))
    }

    lines.push(if number == 0 { "{header.text}" } else { "{number},{number}{good_cells[0]}" })
  }

  lines.push(any_note(edit rng, takes_any_remark: false))

  ending = if has_cr { "\r\n" } else { "\n" }
  for line in 1..=lines.size {
    text = "{lines[..line].join(ending)}\r{lines[line..].join(ending)}"
    expect limits_outcome(text).0?.line == line
    expect outcome_of(() => recording_in(text, one_piece)).refusal?.line == line
  }
}
