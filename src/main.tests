// These tests run the whole command on a simulated machine.
import sim
import server/scenarios { CommandResult, run_command, write_file }
import ./clocks { TickingClock }
import ./limits { Verdict }

pub const limits_file = "test,low,high\n100,>=4.75,<=5.25\n200,>0,<0.5\n300,,<=85\n400,,\n"
pub const first_file = "test,value\n100,5.25\n200,0.5\n\n200,0\n300,-inf\n300,nan\n999,1\n400,1\n"
pub const second_file = "test,value\n999,nan\n200,0.5\n"
pub const one_limit = "test,low,high\n100,>=4.75,<=5.25\n"

// Has the mistake of letting a reading through on the exclusive bound of test 200.
fn faulty_check(table: Table, batch: Batch) -> List<Verdict> {
  var verdicts = table.check(batch)
  for i, value in batch.values {
    if batch.test_numbers[i] == 200 and value == 0.5 { verdicts[i] = :pass }
  }

  verdicts
}

// The versions of the tool that a test can run. A faulty one has `faulty_check` for its table's
// checker, and a `SpanSize` lets small files be divided.
pub type Tool =
  | real
  | faulty
  | real_in_spans(SpanSize)
  | faulty_in_spans(SpanSize)
  | on_ticking_clock(SpanSize)

fn Tool.run(self) -> u8 {
  match self {
    :real => main()
    :faulty => command(survey.usual_span_size, faulty_check)
    :real_in_spans(span_size) => command(span_size, Table.check)
    :faulty_in_spans(span_size) => command(span_size, faulty_check)
    :on_ticking_clock(span_size) => with FineClock = TickingClock {} {
      command(span_size, Table.check)
    }
  }
}

// Plays the scene on a machine that has the tool and these three files.
pub fn with_tool(tool: Tool, scene: fn()) {
  scenarios.run(
    () => tool.run(),
    autostart: false,
    files: [("limits", limits_file), ("a", first_file), ("b", second_file)],
    scene,
  )
}

// Runs one command on such a machine, with these texts in lot.csv and limits.csv.
pub fn run_once(
  tool: Tool,
  arguments: Str,
  lot: Str,
  limits_text: Str = one_limit,
) -> CommandResult {
  var ran = CommandResult {}
  with_tool(tool, () => {
    write_file("lot.csv", lot)
    write_file("limits.csv", limits_text)
    ran = run_command(arguments)
  })

  ran
}

// Takes the timings out of a report that has to have them. They mean nothing on the simulated
// clock, which stands still during a call. They're tested on a `TickingClock`, and on the real
// clock by test/timing.sh and test/divided.sh.
pub fn without_timings(ran: CommandResult) -> CommandResult {
  paragraphs = ran.stdout.split_text("\n\n").list()
  expect paragraphs.size == 4
  expect paragraphs[1].starts_with("Time to check") and paragraphs[2].starts_with("Time to compile")
  CommandResult { ..ran, stdout: "{paragraphs[0]}\n\n{paragraphs[3]}" }
}

// Returns the part of a report that's about the station, and the ending that follows the timings.
pub fn around_timings(ran: CommandResult) -> (Text, Text) {
  paragraphs = ran.stdout.split_text("\n\n").list()
  expect paragraphs.size == 5
  expect paragraphs[2].starts_with("Time to check") and paragraphs[3].starts_with("Time to compile")
  (paragraphs[1], paragraphs[4])
}

pub fn refusal(message: Str) -> CommandResult {
  CommandResult { exit_code: 2, stderr: "limitbench: {message}\n" }
}

test "checkers that agree get a tally and exit code 0" with scenarios {
  with_tool(:real, () => {
    expect without_timings(run_command("limits a b")) == CommandResult {
      stdout: """
                         readings  pass  too_low  too_high  not_a_number  unknown  differ
        a                       7     2        1         1             1        2       0
        b                       2     0        0         1             0        1       0
        boundary probes        43    11        9         7             3       13       0
        Test 400 has no limits: 1 reading unknown.
        Test 999 has no limits: 2 readings unknown.

        IDENTICAL: the two checkers gave the same verdict on every reading.

        """,
    }
  })
}

test "each difference is reported by file and line, with exit code 1" with scenarios {
  with_tool(:faulty, () => {
    expect without_timings(run_command("limits a b")) == CommandResult {
      exit_code: 1,
      stdout: """
        a:3: test 200, value 0.5: DIFFERS, naive says too_high, compiled says pass
        b:3: test 200, value 0.5: DIFFERS, naive says too_high, compiled says pass
        boundary probe: test 200, value 0.5: DIFFERS, naive says too_high, compiled says pass
                         readings  pass  too_low  too_high  not_a_number  unknown  differ
        a                       7     2        1         1             1        2       1
        b                       2     0        0         1             0        1       1
        boundary probes        43    11        9         7             3       13       1
        Test 400 has no limits: 1 reading unknown.
        Test 999 has no limits: 2 readings unknown.

        DIFFERENT: the checkers disagree on 3 readings. Keep the compiled table off the line.

        """,
    }
  })
}

test "a fault at a bound is caught even if no recorded reading is on it" with scenarios {
  with_tool(:faulty, () => {
    write_file("tame", "test,value\n200,0.25\n")
    ran = run_command("limits tame")
    expect ran.exit_code == 1
    expect ran.stdout.starts_with("boundary probe: test 200, value 0.5: DIFFERS")
  })
}

test "--verdicts lists every reading" with scenarios {
  with_tool(:real, () => {
    expect run_command("--verdicts limits a").stdout.lines().first_items(7) == [
      "a:2: test 100, value 5.25: pass",
      "a:3: test 200, value 0.5: too_high",
      "a:5: test 200, value 0: too_low",
      "a:6: test 300, value -Infinity: pass",
      "a:7: test 300, value NaN: not_a_number",
      "a:8: test 999, value 1: unknown",
      "a:9: test 400, value 1: unknown",
    ]
  })
}

// Probes are made 64 limits at a time, so these are at both ends of each group.
test "a fault is caught on a probe, however far down the limits its test is" with scenarios {
  position = each(0, 63, 64, 127, 128, 149)
  rows = List.filled_by(150, i => if i == position {
    "200,>0,<0.5\n"
  } else {
    "{1000 + 10 * i},>0,<0.5\n"
  })

  with_tool(:faulty, () => {
    write_file("many", "test,low,high\n{rows.join("")}")
    write_file("tame", "test,value\n200,0.25\n")
    expect without_timings(run_command("many tame")) == CommandResult {
      exit_code: 1,
      stdout: """
        boundary probe: test 200, value 0.5: DIFFERS, naive says too_high, compiled says pass
                         readings  pass  too_low  too_high  not_a_number  unknown  differ
        tame                    1     1        0         0             0        0       0
        boundary probes     1,950   300      750       450           150      300       1

        DIFFERENT: the checkers disagree on 1 reading. Keep the compiled table off the line.

        """,
    }
  })
}

// Readings for `limits_file`, with the verdicts that SPEC.md gives them. `faulty_check` passes the
// last one.
table Sample   | test_number: Int | value: Str | verdict: Verdict {
  on_inclusive | 100              | "4.75"     | :pass
  below        | 100              | "4.5"      | :too_low
  on_exclusive | 200              | "0"        | :too_low
  no_low_bound | 300              | "-1000"    | :pass
  nan          | 300              | "NaN"      | :not_a_number
  no_bounds    | 400              | "1"        | :unknown
  unlisted     | 999              | "NaN"      | :unknown
  misjudged    | 200              | "0.5"      | :too_high
}

// The ways to write a row.
table Form        | before: Str      | unused: Str         | ending: Str {
  plain           | ""               | "x"                 | "\n"
  with_cr         | ""               | "x"                 | "\r\n"
  after_blank     | "\n"             | "x"                 | "\n"
  not_ascii       | ""               | "é"                 | "\n"
  with_false_row  | ""               | "\"\nx,200,0.5\n\"" | "\n"
  after_note      | "# 8\" wafers\n" | "x"                 | "\n"
  after_quote     | "# card,\"A\r\n" | "x"                 | "\n"
  before_note     | ""               | "x"                 | "\n# ,1,1\n"
  with_hash       | ""               | "#12"               | "\n"
  with_false_note | ""               | "\"\n# paused\n\""  | "\n"
}

type Repeats = Int where 1 <= it <= 8
type Rows = List<(Sample, Form, Repeats)> where 1 <= it.size <= 8
type SmallSpan = Int where 8 <= it <= 400

// Returns the file's text, and each of its readings with its line.
fn written(rows: Rows) -> (Text, List<(Int, Sample)>) {
  var text = "unused,test,value\n", readings = List<(Int, Sample)>()
  for (sample, form, repeats) in rows {
    for _ in 0..repeats {
      text.add(form.before)
      readings.push((text.count("\n") + 1, sample))
      text.add("{form.unused},{sample.test_number},{sample.value}{form.ending}")
    }
  }

  (text, readings)
}

// The report of `faulty_check` on these files, with one space between words and no timings.
fn model_report(files: [(Str, List<(Int, Sample)>)], shows_all: Bool) -> List<Text> {
  differs = "DIFFERS, naive says too_high, compiled says pass"
  var lines = List<Text>(), all = List<Sample>()
  for (name, readings) in files {
    for (line, sample) in readings {
      all.push(sample)
      reading = "{name}:{line}: test {sample.test_number}, value {sample.value}"
      if sample is :misjudged {
        lines.push("{reading}: {differs}")
      } else if shows_all {
        lines.push("{reading}: {sample.verdict.name}")
      }
    }
  }

  lines.push("boundary probe: test 200, value 0.5: {differs}")
  lines.push("readings pass too_low too_high not_a_number unknown differ")
  for (name, readings) in files {
    counts = Verdict.all.map(verdict => "{readings.count(reading => reading.1.verdict == verdict)}")
    misjudged = readings.count(reading => reading.1 is :misjudged)
    lines.push("{name} {readings.size} {counts.join(" ")} {misjudged}")
  }

  lines.push("boundary probes 43 11 9 7 3 13 1")
  for unknown in [Sample.no_bounds, :unlisted] {
    count = all.count(sample => sample == unknown)
    if count > 0 {
      lines.push(
        "Test {unknown.test_number} has no limits: {count.with_noun("reading", "readings")} unknown."
      )
    }
  }

  total = (1 + all.count(sample => sample is :misjudged)).with_noun("reading", "readings")
  lines.extend([
    "",
    "DIFFERENT: the checkers disagree on {total}. Keep the compiled table off the line.",
  ])
  lines
}

test "the report on any files, in any spans, is a plain model's" (
  first: Rows,
  second: Rows,
  span_size: SmallSpan,
  shows_all: Bool,
) with scenarios {
  set_time_limit(120s)

  (first_text, first_readings) = written(first)
  (second_text, second_readings) = written(second)
  with_tool(:faulty_in_spans(span_size), () => {
    write_file("c", first_text)
    write_file("d", second_text.trim_end())
    ran = without_timings(
      run_command(if shows_all { "--verdicts limits c d" } else { "limits c d" })
    )
    expect ran.exit_code == 1
    expect ran.stdout.lines().map(line => line.words().list().join(" "))
      == model_report([("c", first_readings), ("d", second_readings)], shows_all)
  })
}

// The ways to write a unit, and the unit that each is.
table UnitCell | cell: Str     | unit: Str {
  plain        | "A1"          | "A1"
  spaced       | " \" A1\" "   | "A1"
  lower_case   | "a1"          | "a1"
  with_comma   | "\"W1, 4\""   | "W1, 4"
  with_quote   | "\"6\"\" é\"" | "6\" é"
  with_hash    | "#12"         | "#12"
}

table MarkCell | cell: Str {
  p            | "P"
  pass         | " pass"
  f            | "\"f\""
  failure      | "FAIL"
  blank        | ""
}

data Judged { sample: Sample, unit: UnitCell, mark: MarkCell, form: Form }

fn Judged.station_rejects(self) -> Bool { @mark is :f | :failure }

fn Judged.table_rejects(self) -> Bool { @sample.verdict is :too_low | :too_high | :not_a_number }

fn Judged.class(self) -> Text {
  if @station_rejects() and not @table_rejects() { return "escape" }
  if @table_rejects() and not @station_rejects() { return "overkill" }
  if @mark is :blank or @sample.verdict is :unknown { "not_compared" } else { "matched" }
}

type JudgedRows = List<(Judged, Repeats)> where 1 <= it.size <= 8

// Returns the file's text, and each of its readings with its line.
fn written_with_station(rows: JudgedRows) -> (Text, List<(Int, Judged)>) {
  var text = "unit,unused,test,value,result\n", readings = List<(Int, Judged)>()
  for (row, repeats) in rows {
    for _ in 0..repeats {
      text.add(row.form.before)
      readings.push((text.count("\n") + 1, row))
      text.add("{row.unit.cell},{row.form.unused},{row.sample.test_number},{row.sample.value},")
      text.add("{row.mark.cell}{row.form.ending}")
    }
  }

  (text, readings)
}

// Returns each unit and its class, in the order of their first rows.
fn model_units(rows: [Judged]) -> List<(Text, Text)> {
  var names = List<Text>()
  for row in rows { _ = names.push_unique(row.unit.unit) }
  names.map(name => {
    by_station = rows.any(row => row.unit.unit == name and row.station_rejects())
    by_table = rows.any(row => row.unit.unit == name and row.table_rejects())
    (
      name,
      if by_station == by_table { "alike" } else if by_station { "escape" } else { "overkill" },
    )
  })
}

// The part of the report that's about the station, with one space between words.
fn model_audit(files: [(Str, List<(Int, Judged)>)], has_units: Bool) -> List<Text> {
  var lines = List<Text>(), overturned = List<Judged>()
  for (name, readings) in files {
    for (line, row) in readings {
      if row.class() != "escape" and row.class() != "overkill" { continue }
      overturned.push(row)
      lines.push(
        "{name}:{line}: test {row.sample.test_number}, value {row.sample.value}:"
          + " {row.class()}, table says {row.sample.verdict.name}"
      )
    }
  }

  for number in [100, 200, 300, 400, 999] {
    rows = overturned.filter(row => row.sample.test_number == number)
    if rows.is_empty() { continue }
    escapes = rows.count(row => row.class() == "escape")
    on_bound = rows.count(row => row.sample is :on_inclusive | :on_exclusive | :misjudged)
    lines.push(
      "Test {number}: escapes {escapes}, overkills {rows.size - escapes}, on a bound {on_bound}."
    )
  }

  var counted: List<Text> = ["matched escapes overkills not_compared"]
  if has_units { counted[0].add(" units unit_escapes unit_overkills") }
  for (name, readings) in files {
    var counts = ["matched", "escape", "overkill", "not_compared"].map(class => {
      readings.count(reading => reading.1.class() == class)
    })

    if has_units {
      all = model_units(readings.map(reading => reading.1))
      for (unit, class) in all {
        if class != "alike" { lines.push("{name}: unit {unit}: {class}") }
      }

      counts.push(all.size)
      for class in ["escape", "overkill"] { counts.push(all.count(unit => unit.1 == class)) }
    }

    counted.push("{name} {counts.map(count => "{count}").join(" ")}")
  }

  lines + counted
}

test "the comparison with the station, on any files and in any spans, is a plain model's" (
  first: JudgedRows,
  second: JudgedRows,
  span_size: SmallSpan,
  has_units: Bool,
) with scenarios {
  set_time_limit(120s)

  (first_text, first_readings) = written_with_station(first)
  (second_text, second_readings) = written_with_station(second)
  classes = (first_readings + second_readings).map(reading => reading.1.class())
  overturned = classes.count(class => class == "escape" or class == "overkill")
  with_tool(:real_in_spans(span_size), () => {
    write_file("c", first_text)
    write_file("d", second_text.trim_end())
    ran = run_command("--station result {if has_units { "--unit unit " } else { "" }}limits c d")
    paragraphs = ran.stdout.split_text("\n\n").list()
    expect paragraphs[0] == run_command("limits c d").stdout.cut_text("\n\n").0
    expect paragraphs[1].lines().map(line => line.words().list().join(" "))
      == model_audit([("c", first_readings), ("d", second_readings)], has_units)

    if overturned > 0 {
      count = overturned.with_noun("reading", "readings")
      expect ran.exit_code == 4
      expect paragraphs[2..] == ["CHANGED: the table overturns the station on {count}.\n"]
    } else if classes.has("matched") {
      expect ran.exit_code == 0 and around_timings(ran).1.starts_with("IDENTICAL: ")
    } else {
      expect ran.exit_code == 3
      expect paragraphs[2..] == ["INCONCLUSIVE: no reading could be compared with the station.\n"]
    }
  })
}

// Returns the naive lookup's and the table's time in ms, for 9,000 readings in files of these
// sizes.
fn timings_of(file_sizes: [Int], unused_width: Size, span_size: SpanSize) -> (F64, F64) {
  row = "100,5,{"x".repeat(unused_width)}\n"
  var timings = ""
  with_tool(:on_ticking_clock(span_size), () => {
    var names = List<Text>(), left = 9000
    while left > 0 {
      size = min(file_sizes[names.size % file_sizes.size], left)
      write_file("f{names.size}", "test,value,unused\n{row.repeat(size)}")
      names.push("f{names.size}")
      left -= size
    }

    timings = run_command("limits {names.join(" ")}").stdout.split_text("\n\n").list()[1]
  })

  times = timings.lines()[2..4].map(line => {
    [_, number, "ms", ..] = line.words().list() else panic("expected a time in ms")
    number.to_float() else panic("expected a number")
  })

  (times[0], times[1])
}

// benchmark.tests tries this on any batches, which is much quicker than reading them from files.
test "neither many files nor wide rows make the timings stand on short calls" with scenarios {
  set_time_limit(120s)

  (file_sizes, unused_width, span_size): (List<Int>, Size, SpanSize) =
    each(([1030, 100], 0, 1 << 20), ([9000], 20, 3000))

  // Both figures are as if no call had fewer than 256 readings, and the table's as if none had
  // more.
  (naive_ms, table_ms) = timings_of(file_sizes, unused_width, span_size)
  expect table_ms == (10.0 * 9000.0 / 256.0).round() and naive_ms <= table_ms
}
