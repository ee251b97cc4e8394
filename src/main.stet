// limitbench LIMITS READINGS...
//
// Runs the naive lookup and the compiled table on recorded readings, reports where they differ,
// and times them.
import cli
import io
import printf
import system
import ./benchmark
import ./comparison { Outcome, Tally, UnknownTests }
import ./compiled { Table }
import ./formats { BadLine, Recording }
import ./limits { Batch, Limit, Verdict }
import ./probes

// Compares a compiled limit table with the naive lookup, on recorded readings.
data Options {
  limits: cli.File,  // a CSV file with the columns test, low and high
  readings: Files,   // CSV files with the columns test and value
  verdicts: Bool,    // list every reading's verdict, and not just those that differ
}

type Files = List<cli.File> where it.size > 0

Options is cli.Cli { limits as "LIMITS", readings as "READINGS" }

type BadInput { message: Text }

fn load_limits(file: cli.File) -> List<Limit> {
  var reader = io.reader(file.path())
  formats.read_limits(() => reader.next()) catch BadLine(bad) {
    fail BadInput { message: "{file.text()}: {bad.message()}" }
  }
}

fn load_recording(file: cli.File) -> Recording {
  var reader = io.reader(file.path())
  recording = formats.read_recording(() => reader.next()) catch BadLine(bad) {
    fail BadInput { message: "{file.text()}: {bad.message()}" }
  }

  // The checkers would agree on an empty file, which says nothing about them.
  if recording.batch.size() == 0 {
    fail BadInput { message: "{file.text()}: it has no readings" }
  }

  recording
}

// Prints the report, and returns the exit code. `check` is the compiled table's checker, so that a
// test can pass a faulty one.
fn run(options: Options, check: fn(Table, Batch) -> List<Verdict>) -> u8 {
  listed = load_limits(options.limits)
  recordings = options.readings.map(load_recording)
  table = compiled.compile(listed)

  var tallies = List<Tally>(), unknown = UnknownTests.new()
  for i, recording in recordings {
    name = printf.replace_control_chars(options.readings[i].text())
    batch = recording.batch
    outcome = Outcome(limits.check_naively(listed, batch), check(table, batch))
    shown = if options.verdicts {
      List.filled_by(batch.size(), at => at)
    } else {
      copy outcome.differences
    }

    for at in shown {
      Console.print("{name}:{recording.lines[at]}: {outcome.describe(batch, at)}")
    }

    tallies.push(outcome.tally(name))
    unknown.add(batch, outcome.naive)
  }

  edges = probes.at_boundaries(listed)
  probed = Outcome(limits.check_naively(listed, edges), check(table, edges))
  for at in probed.differences {
    Console.print("boundary probe: {probed.describe(edges, at)}")
  }

  tallies.push(probed.tally("boundary probes"))

  Console.print(comparison.tally_table(tallies).trim_end())
  for line in unknown.lines() { Console.print(line) }

  // Timing takes several more passes, so show what's known before it starts.
  _ = Stdout.flush()
  Console.print("\n{benchmark.measure(listed, recordings)}")

  differences = tallies.sum(tally => tally.differences)
  Console.print("\n{comparison.conclusion(differences)}")
  if differences == 0 { 0 } else { 1 }
}

fn command(check: fn(Table, Batch) -> List<Verdict>) -> u8 {
  options = cli.read<Options>("limitbench") catch e { return cli.report(e) }
  run(options, check) catch e {
    message = match e {
      BadInput(bad) => bad.message
      io.Error(failure) => "{failure.unquoted()}"
    }

    io.report(2, "limitbench: {system.unquoted_line(message)}")
  }
}

fn main() -> u8 { command((table, batch) => table.check(batch)) }
