// These tests run the whole command on a simulated machine.
import sim
import server/scenarios { CommandResult, run_command, write_file }
import ./clocks { TickingClock }
import ./limits { Verdict }

pub const limits_file = "test,low,high\n100,>=4.75,<=5.25\n200,>0,<0.5\n300,,<=85\n400,,\n"
pub const first_file = "test,value\n100,5.25\n200,0.5\n\n200,0\n300,-inf\n300,nan\n999,1\n400,1\n"
pub const second_file = "test,value\n999,nan\n200,0.5\n"
pub const one_limit = "test,low,high\n100,>=4.75,<=5.25\n"

// Has the mistake of letting a reading through on the exclusive bound of test 200.
fn faulty_check(table: Table, batch: Batch) -> List<Verdict> {
  var verdicts = table.check(batch)
  for i, value in batch.values {
    if batch.test_numbers[i] == 200 and value == 0.5 { verdicts[i] = :pass }
  }

  verdicts
}

// The versions of the tool that a test can run. A faulty one has `faulty_check` for its table's
// checker, and a `SpanSize` lets small files be divided.
pub type Tool =
  | real
  | faulty
  | real_in_spans(SpanSize)
  | faulty_in_spans(SpanSize)
  | on_ticking_clock(SpanSize)

fn Tool.run(self) -> u8 {
  match self {
    :real => main()
    :faulty => command(survey.usual_span_size, faulty_check)
    :real_in_spans(span_size) => command(span_size, Table.check)
    :faulty_in_spans(span_size) => command(span_size, faulty_check)
    :on_ticking_clock(span_size) => with FineClock = TickingClock {} {
      command(span_size, Table.check)
    }
  }
}

// Plays the scene on a machine that has the tool and these three files.
pub fn with_tool(tool: Tool, scene: fn()) {
  scenarios.run(
    () => tool.run(),
    autostart: false,
    files: [("limits", limits_file), ("a", first_file), ("b", second_file)],
    scene,
  )
}

// Runs one command on such a machine, with these texts in lot.csv and limits.csv.
pub fn run_once(
  tool: Tool,
  arguments: Str,
  lot: Str,
  limits_text: Str = one_limit,
) -> CommandResult {
  var ran = CommandResult {}
  with_tool(tool, () => {
    write_file("lot.csv", lot)
    write_file("limits.csv", limits_text)
    ran = run_command(arguments)
  })

  ran
}

// Takes the timings out of a report that has to have them. They mean nothing on the simulated
// clock, which stands still during a call. They're tested on a `TickingClock`, and on the real
// clock by test/timing.sh and test/divided.sh.
pub fn without_timings(ran: CommandResult) -> CommandResult {
  paragraphs = ran.stdout.split_text("\n\n").list()
  expect paragraphs.size == 4
  expect paragraphs[1].starts_with("Time to check") and paragraphs[2].starts_with("Time to compile")
  CommandResult { ..ran, stdout: "{paragraphs[0]}\n\n{paragraphs[3]}" }
}

// Returns the part of a report that's about the station, and the ending that follows the timings.
pub fn around_timings(ran: CommandResult) -> (Text, Text) {
  paragraphs = ran.stdout.split_text("\n\n").list()
  expect paragraphs.size == 5
  expect paragraphs[2].starts_with("Time to check") and paragraphs[3].starts_with("Time to compile")
  (paragraphs[1], paragraphs[4])
}

pub fn refusal(message: Str) -> CommandResult {
  CommandResult { exit_code: 2, stderr: "limitbench: {message}\n" }
}

test "checkers that agree get a tally and exit code 0" with scenarios {
  with_tool(:real, () => {
    expect without_timings(run_command("limits a b")) == CommandResult {
      stdout: """
                         readings  pass  too_low  too_high  not_a_number  unknown  differ
        a                       7     2        1         1             1        2       0
        b                       2     0        0         1             0        1       0
        boundary probes        43    11        9         7             3       13       0
        Test 400 has no limits: 1 reading unknown.
        Test 999 has no limits: 2 readings unknown.

        IDENTICAL: the two checkers gave the same verdict on every reading.

        """,
    }
  })
}

test "each difference is reported by file and line, with exit code 1" with scenarios {
  with_tool(:faulty, () => {
    expect without_timings(run_command("limits a b")) == CommandResult {
      exit_code: 1,
      stdout: """
        a:3: test 200, value 0.5: DIFFERS, naive says too_high, compiled says pass
        b:3: test 200, value 0.5: DIFFERS, naive says too_high, compiled says pass
        boundary probe: test 200, value 0.5: DIFFERS, naive says too_high, compiled says pass
                         readings  pass  too_low  too_high  not_a_number  unknown  differ
        a                       7     2        1         1             1        2       1
        b                       2     0        0         1             0        1       1
        boundary probes        43    11        9         7             3       13       1
        Test 400 has no limits: 1 reading unknown.
        Test 999 has no limits: 2 readings unknown.

        DIFFERENT: the checkers disagree on 3 readings. Keep the compiled table off the line.

        """,
    }
  })
}

test "a fault at a bound is caught even if no recorded reading is on it" with scenarios {
  with_tool(:faulty, () => {
    write_file("tame", "test,value\n200,0.25\n")
    ran = run_command("limits tame")
    expect ran.exit_code == 1
    expect ran.stdout.starts_with("boundary probe: test 200, value 0.5: DIFFERS")
  })
}

test "--verdicts lists every reading" with scenarios {
  with_tool(:real, () => {
    expect run_command("--verdicts limits a").stdout.lines().first_items(7) == [
      "a:2: test 100, value 5.25: pass",
      "a:3: test 200, value 0.5: too_high",
      "a:5: test 200, value 0: too_low",
      "a:6: test 300, value -Infinity: pass",
      "a:7: test 300, value NaN: not_a_number",
      "a:8: test 999, value 1: unknown",
      "a:9: test 400, value 1: unknown",
    ]
  })
}

// Probes are made 64 limits at a time, so these are at both ends of each group.
test "a fault is caught on a probe, however far down the limits its test is" with scenarios {
  position = each(0, 63, 64, 127, 128, 149)
  rows = List.filled_by(150, i => if i == position {
    "200,>0,<0.5\n"
  } else {
    "{1000 + 10 * i},>0,<0.5\n"
  })

  with_tool(:faulty, () => {
    write_file("many", "test,low,high\n{rows.join("")}")
    write_file("tame", "test,value\n200,0.25\n")
    expect without_timings(run_command("many tame")) == CommandResult {
      exit_code: 1,
      stdout: """
        boundary probe: test 200, value 0.5: DIFFERS, naive says too_high, compiled says pass
                         readings  pass  too_low  too_high  not_a_number  unknown  differ
        tame                    1     1        0         0             0        0       0
        boundary probes     1,950   300      750       450           150      300       1

        DIFFERENT: the checkers disagree on 1 reading. Keep the compiled table off the line.

        """,
    }
  })
}

// Returns the naive lookup's and the table's time in ms, for 9,000 readings in files of these
// sizes.
fn timings_of(file_sizes: [Int], unused_width: Size, span_size: SpanSize) -> (F64, F64) {
  row = "100,5,{"x".repeat(unused_width)}\n"
  var timings = ""
  with_tool(:on_ticking_clock(span_size), () => {
    var names = List<Text>(), left = 9000
    while left > 0 {
      size = min(file_sizes[names.size % file_sizes.size], left)
      write_file("f{names.size}", "test,value,unused\n{row.repeat(size)}")
      names.push("f{names.size}")
      left -= size
    }

    timings = run_command("limits {names.join(" ")}").stdout.split_text("\n\n").list()[1]
  })

  times = timings.lines()[2..4].map(line => {
    [_, number, "ms", ..] = line.words().list() else panic("expected a time in ms")
    number.to_float() else panic("expected a number")
  })

  (times[0], times[1])
}

// benchmark.tests tries this on any batches, which is much quicker than reading them from files.
test "neither many files nor wide rows make the timings stand on short calls" with scenarios {
  set_time_limit(120s)

  (file_sizes, unused_width, span_size): (List<Int>, Size, SpanSize) =
    each(([1030, 100], 0, 1 << 20), ([9000], 20, 3000))

  // Both figures are as if no call had fewer than 256 readings, and the table's as if none had
  // more.
  (naive_ms, table_ms) = timings_of(file_sizes, unused_width, span_size)
  expect table_ms == (10.0 * 9000.0 / 256.0).round() and naive_ms <= table_ms
}
