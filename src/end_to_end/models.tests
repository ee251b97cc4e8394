// Compares the report on generated files with a plain model's. The models are written from the
// rules, and call none of the code that they check.
import server/scenarios { run_command, write_file }
import ../limits { Verdict }
import ../main { around_timings, with_tool, without_timings }

// Readings for `limits_file`, with the verdicts that SPEC.md gives them. `faulty_check` passes the
// last one.
table Sample   | test_number: Int | value: Str | verdict: Verdict {
  on_inclusive | 100              | "4.75"     | :pass
  below        | 100              | "4.5"      | :too_low
  on_exclusive | 200              | "0"        | :too_low
  no_low_bound | 300              | "-1000"    | :pass
  nan          | 300              | "NaN"      | :not_a_number
  no_bounds    | 400              | "1"        | :unknown
  unlisted     | 999              | "NaN"      | :unknown
  misjudged    | 200              | "0.5"      | :too_high
}

// The ways to write a row.
table Form        | before: Str      | unused: Str         | ending: Str {
  plain           | ""               | "x"                 | "\n"
  with_cr         | ""               | "x"                 | "\r\n"
  after_blank     | "\n"             | "x"                 | "\n"
  not_ascii       | ""               | "é"                 | "\n"
  with_false_row  | ""               | "\"\nx,200,0.5\n\"" | "\n"
  after_note      | "# 8\" wafers\n" | "x"                 | "\n"
  after_quote     | "# card,\"A\r\n" | "x"                 | "\n"
  before_note     | ""               | "x"                 | "\n# ,1,1\n"
  with_hash       | ""               | "#12"               | "\n"
  with_false_note | ""               | "\"\n# paused\n\""  | "\n"
}

type Repeats = Int where 1 <= it <= 8
type Rows = List<(Sample, Form, Repeats)> where 1 <= it.size <= 8
type SmallSpan = Int where 8 <= it <= 400

// Returns the file's text, and each of its readings with its line.
fn written(rows: Rows) -> (Text, List<(Int, Sample)>) {
  var text = "unused,test,value\n", readings = List<(Int, Sample)>()
  for (sample, form, repeats) in rows {
    for _ in 0..repeats {
      text.add(form.before)
      readings.push((text.count("\n") + 1, sample))
      text.add("{form.unused},{sample.test_number},{sample.value}{form.ending}")
    }
  }

  (text, readings)
}

// The report of `faulty_check` on these files, with one space between words and no timings.
fn model_report(files: [(Str, List<(Int, Sample)>)], shows_all: Bool) -> List<Text> {
  differs = "DIFFERS, naive says too_high, compiled says pass"
  var lines = List<Text>(), all = List<Sample>()
  for (name, readings) in files {
    for (line, sample) in readings {
      all.push(sample)
      reading = "{name}:{line}: test {sample.test_number}, value {sample.value}"
      if sample is :misjudged {
        lines.push("{reading}: {differs}")
      } else if shows_all {
        lines.push("{reading}: {sample.verdict.name}")
      }
    }
  }

  lines.push("boundary probe: test 200, value 0.5: {differs}")
  lines.push("readings pass too_low too_high not_a_number unknown differ")
  for (name, readings) in files {
    counts = Verdict.all.map(verdict => "{readings.count(reading => reading.1.verdict == verdict)}")
    misjudged = readings.count(reading => reading.1 is :misjudged)
    lines.push("{name} {readings.size} {counts.join(" ")} {misjudged}")
  }

  lines.push("boundary probes 43 11 9 7 3 13 1")
  for unknown in [Sample.no_bounds, :unlisted] {
    count = all.count(sample => sample == unknown)
    if count > 0 {
      lines.push(
        "Test {unknown.test_number} has no limits: {count.with_noun("reading", "readings")} unknown."
      )
    }
  }

  total = (1 + all.count(sample => sample is :misjudged)).with_noun("reading", "readings")
  lines.extend([
    "",
    "DIFFERENT: the checkers disagree on {total}. Keep the compiled table off the line.",
  ])
  lines
}

test "the report on any files, in any spans, is a plain model's" (
  first: Rows,
  second: Rows,
  span_size: SmallSpan,
  shows_all: Bool,
) with scenarios {
  set_time_limit(120s)

  (first_text, first_readings) = written(first)
  (second_text, second_readings) = written(second)
  with_tool(:faulty_in_spans(span_size), () => {
    write_file("c", first_text)
    write_file("d", second_text.trim_end())
    ran = without_timings(
      run_command(if shows_all { "--verdicts limits c d" } else { "limits c d" })
    )
    expect ran.exit_code == 1
    expect ran.stdout.lines().map(line => line.words().list().join(" "))
      == model_report([("c", first_readings), ("d", second_readings)], shows_all)
  })
}

// The ways to write a unit, and the unit that each is.
table UnitCell | cell: Str     | unit: Str {
  plain        | "A1"          | "A1"
  spaced       | " \" A1\" "   | "A1"
  lower_case   | "a1"          | "a1"
  with_comma   | "\"W1, 4\""   | "W1, 4"
  with_quote   | "\"6\"\" é\"" | "6\" é"
  with_hash    | "#12"         | "#12"
}

table MarkCell | cell: Str {
  p            | "P"
  pass         | " pass"
  f            | "\"f\""
  failure      | "FAIL"
  blank        | ""
}

data Judged { sample: Sample, unit: UnitCell, mark: MarkCell, form: Form }

fn Judged.station_rejects(self) -> Bool { @mark is :f | :failure }

fn Judged.table_rejects(self) -> Bool { @sample.verdict is :too_low | :too_high | :not_a_number }

fn Judged.class(self) -> Text {
  if @station_rejects() and not @table_rejects() { return "escape" }
  if @table_rejects() and not @station_rejects() { return "overkill" }
  if @mark is :blank or @sample.verdict is :unknown { "not_compared" } else { "matched" }
}

type JudgedRows = List<(Judged, Repeats)> where 1 <= it.size <= 8

// Returns the file's text, and each of its readings with its line.
fn written_with_station(rows: JudgedRows) -> (Text, List<(Int, Judged)>) {
  var text = "unit,unused,test,value,result\n", readings = List<(Int, Judged)>()
  for (row, repeats) in rows {
    for _ in 0..repeats {
      text.add(row.form.before)
      readings.push((text.count("\n") + 1, row))
      text.add("{row.unit.cell},{row.form.unused},{row.sample.test_number},{row.sample.value},")
      text.add("{row.mark.cell}{row.form.ending}")
    }
  }

  (text, readings)
}

// Returns each unit and its class, in the order of their first rows.
fn model_units(rows: [Judged]) -> List<(Text, Text)> {
  var names = List<Text>()
  for row in rows { _ = names.push_unique(row.unit.unit) }
  names.map(name => {
    by_station = rows.any(row => row.unit.unit == name and row.station_rejects())
    by_table = rows.any(row => row.unit.unit == name and row.table_rejects())
    (
      name,
      if by_station == by_table { "alike" } else if by_station { "escape" } else { "overkill" },
    )
  })
}

// The part of the report that's about the station, with one space between words.
fn model_audit(files: [(Str, List<(Int, Judged)>)], has_units: Bool) -> List<Text> {
  var lines = List<Text>(), overturned = List<Judged>()
  for (name, readings) in files {
    for (line, row) in readings {
      if row.class() != "escape" and row.class() != "overkill" { continue }
      overturned.push(row)
      lines.push(
        "{name}:{line}: test {row.sample.test_number}, value {row.sample.value}:"
          + " {row.class()}, table says {row.sample.verdict.name}"
      )
    }
  }

  for number in [100, 200, 300, 400, 999] {
    rows = overturned.filter(row => row.sample.test_number == number)
    if rows.is_empty() { continue }
    escapes = rows.count(row => row.class() == "escape")
    on_bound = rows.count(row => row.sample is :on_inclusive | :on_exclusive | :misjudged)
    lines.push(
      "Test {number}: escapes {escapes}, overkills {rows.size - escapes}, on a bound {on_bound}."
    )
  }

  var counted: List<Text> = ["matched escapes overkills not_compared"]
  if has_units { counted[0].add(" units unit_escapes unit_overkills") }
  for (name, readings) in files {
    var counts = ["matched", "escape", "overkill", "not_compared"].map(class => {
      readings.count(reading => reading.1.class() == class)
    })

    if has_units {
      all = model_units(readings.map(reading => reading.1))
      for (unit, class) in all {
        if class != "alike" { lines.push("{name}: unit {unit}: {class}") }
      }

      counts.push(all.size)
      for class in ["escape", "overkill"] { counts.push(all.count(unit => unit.1 == class)) }
    }

    counted.push("{name} {counts.map(count => "{count}").join(" ")}")
  }

  lines + counted
}

test "the comparison with the station, on any files and in any spans, is a plain model's" (
  first: JudgedRows,
  second: JudgedRows,
  span_size: SmallSpan,
  has_units: Bool,
) with scenarios {
  set_time_limit(120s)

  (first_text, first_readings) = written_with_station(first)
  (second_text, second_readings) = written_with_station(second)
  classes = (first_readings + second_readings).map(reading => reading.1.class())
  overturned = classes.count(class => class == "escape" or class == "overkill")
  with_tool(:real_in_spans(span_size), () => {
    write_file("c", first_text)
    write_file("d", second_text.trim_end())
    ran = run_command("--station result {if has_units { "--unit unit " } else { "" }}limits c d")
    paragraphs = ran.stdout.split_text("\n\n").list()
    expect paragraphs[0] == run_command("limits c d").stdout.cut_text("\n\n").0
    expect paragraphs[1].lines().map(line => line.words().list().join(" "))
      == model_audit([("c", first_readings), ("d", second_readings)], has_units)

    if overturned > 0 {
      count = overturned.with_noun("reading", "readings")
      expect ran.exit_code == 4
      expect paragraphs[2..] == ["CHANGED: the table overturns the station on {count}.\n"]
    } else if classes.has("matched") {
      expect ran.exit_code == 0 and around_timings(ran).1.starts_with("IDENTICAL: ")
    } else {
      expect ran.exit_code == 3
      expect paragraphs[2..] == ["INCONCLUSIVE: no reading could be compared with the station.\n"]
    }
  })
}
