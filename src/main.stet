// limitbench LIMITS READINGS...
//
// Runs the naive lookup and the compiled table on recorded readings, reports where they differ,
// and times them.
import cli
import io
import printf
import system
import ./benchmark { Stopwatch }
import ./comparison { Findings, Tally }
import ./compiled { Table }
import ./formats { BadLine }
import ./limits { Batch, Limit, Verdict }
import ./naive { LimitList }
import ./probes
import ./survey { SpanSize, Survey }

// Compares a compiled limit table with the naive lookup, on recorded readings.
data Options {
  limits: cli.File,  // a CSV file with the columns test, low and high
  readings: Files,   // CSV files with the columns test and value
  verdicts: Bool,    // list every reading's verdict, and not just those that differ
}

type Files = List<cli.File> where it.size > 0

Options is cli.Cli { limits as "LIMITS", readings as "READINGS" }

type BadInput { message: Text }

fn load_limits(file: cli.File) -> List<Limit> {
  var reader = io.reader(file.path())
  formats.read_limits(() => reader.next()) catch BadLine(bad) {
    fail BadInput { message: "{file.text()}: {bad.message()}" }
  }
}

// Prints the report, and returns the exit code. `check` is the compiled table's checker, so that a
// test can pass a faulty one. Tests also pass a small `span_size`, to divide small files.
fn run(
  options: Options,
  span_size: SpanSize,
  check: concurrent fn(Table, Batch) -> List<Verdict>,
) -> u8 {
  limit_list = LimitList(load_limits(options.limits))
  listed = limit_list.listed
  table = compiled.compile(listed)

  var by_file = List<Findings>(), surveyed = Survey(options.verdicts, Stopwatch.new())
  for file in options.readings {
    surveyed = surveyed.add_file(
      file.path(),
      span_size,
      batch => limit_list.check(batch),
      batch => check(table, batch),
    ) catch BadLine(bad) {
      fail BadInput { message: "{file.text()}: {bad.message()}" }
    }

    findings = replace(edit surveyed.findings, Findings(options.verdicts))

    // The checkers would agree on an empty file, which says nothing about them.
    if findings.readings() == 0 {
      fail BadInput { message: "{file.text()}: it has no readings" }
    }

    by_file.push(findings)
  }

  var tallies = List<Tally>()
  for i, findings in by_file {
    name = printf.replace_control_chars(options.readings[i].text())
    for outcome in findings.shown { Console.print("{name}:{outcome.line}: {outcome.describe()}") }
    tallies.push(findings.tally(name))
  }

  probed = probes.compare(listed, batch => limit_list.check(batch), batch => check(table, batch))
  for outcome in probed.shown { Console.print("boundary probe: {outcome.describe()}") }
  tallies.push(probed.tally("boundary probes"))

  Console.print(comparison.tally_table(tallies).trim_end())
  for line in surveyed.unknown.lines() { Console.print(line) }

  timings =
    surveyed.stopwatch.report(listed, batch => limit_list.check(batch), batch => table.check(batch))
  Console.print("\n{timings}")

  differences = tallies.sum(tally => tally.differences)
  Console.print("\n{comparison.conclusion(differences)}")
  if differences == 0 { 0 } else { 1 }
}

fn command(span_size: SpanSize, check: concurrent fn(Table, Batch) -> List<Verdict>) -> u8 {
  options = cli.read<Options>("limitbench") catch e { return cli.report(e) }
  run(options, span_size, check) catch e {
    message = match e {
      BadInput(bad) => bad.message
      io.Error(failure) => "{failure.unquoted()}"
    }

    io.report(2, "limitbench: {system.unquoted_line(message)}")
  }
}

fn main() -> u8 {
  command(survey.usual_span_size, (table, batch) => table.check(batch))
}
