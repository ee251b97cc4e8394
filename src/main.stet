// limitbench LIMITS READINGS...
//
// Runs the naive lookup and the compiled table on recorded readings, reports where they differ,
// and times them. With --station, it also compares the table with the station's own verdicts.
import cli
import io
import printf
import system
import ./checkers { CheckCompiled, Checkers }
import ./compiled { Table }
import ./formats { BadLine }
import ./limits { Batch, Limit }
import ./probes
import ./recordings { Columns }
import ./report
import ./survey { FileResult, RunTotals, SpanSize, Survey }

// Compares a compiled limit table with the naive lookup, on recorded readings.
data Options {
  limits: cli.File,  // a CSV file with the columns test, low and high
  readings: Files,   // CSV files with the columns test and value
  verdicts: Bool,    // list every reading's verdict, and not just those that differ
  station: Text?,    // compare the table with the station's verdicts, which are in this column
  unit: Text?,       // also compare whole units, which this column identifies
} where unit is none or station is not none, "--unit needs --station"

type Files = List<cli.File> where it.size > 0

Options is cli.Cli {
  limits as "LIMITS", readings as "READINGS", station as "--station COLUMN", unit as "--unit COLUMN"
}

fn Options.columns(self) -> Columns { Columns { station: @station, unit: @unit } }

type BadInput { message: Text }

fn load_limits(file: cli.File) -> List<Limit> {
  claim if succeeds {
    last formats.read_limits returned listed and identical(result, listed)
  }

  var reader = io.reader(file.path())
  formats.read_limits(() => reader.next()) catch BadLine(bad) {
    fail BadInput { message: "{file.text()}: {bad.message()}" }
  }
}

fn survey_files(
  options: Options,
  span_size: SpanSize,
  checkers: Checkers,
) -> (List<FileResult>, RunTotals) {
  // Each file starts with nothing listed and no units, and its survey is returned as it was made.
  claim before Survey.add_file(so_far) {
    so_far.findings.shown.is_empty()
      and so_far.audit.overturned.is_empty()
      and so_far.units.size() == 0
  }

  claim if succeeds { Survey.add_file never failed }
  claim if succeeds { result.0.size == options.readings.size }
  claim if succeeds {
    identical(
      result.0.map(file => some(file.survey)),
      Survey.add_file.calls.map(call => call.result),
    )
  }

  // Every reading in the tally is compared with the station.
  claim if succeeds and options.station is not none {
    every file in result.0 {
      file.survey.audit.readings() == file.survey.findings.readings()
    }
  }

  var files = List<FileResult>(), totals = RunTotals.new()
  for file in options.readings {
    surveyed = Survey(options.verdicts).add_file(
      edit totals,
      file.path(),
      options.columns(),
      span_size,
      checkers,
    ) catch BadLine(bad) {
      fail BadInput { message: "{file.text()}: {bad.message()}" }
    }

    // The checkers would agree on an empty file, which says nothing about them.
    if surveyed.findings.readings() == 0 {
      fail BadInput { message: "{file.text()}: it has no readings" }
    }

    if options.station is not none and surveyed.audit.readings() != surveyed.findings.readings() {
      panic("every reading is compared with the station")
    }

    files.push(FileResult { name: printf.replace_control_chars(file.text()), survey: surveyed })
  }

  (files, totals)
}

// Returns the exit code. Tests pass a faulty `check_compiled`, and a small `span_size` to divide
// small files.
fn run(options: Options, span_size: SpanSize, take check_compiled: CheckCompiled) -> u8 {
  // The table that's used gives the verdicts of the vector scan that it's compared with.
  claim before survey_files(_, _, used) {
    every batch: Batch { used.table.check(batch) == used.scan.check(batch) }
  }

  // Every limit that was read is in that scan, and is probed.
  claim before survey_files(_, _, used) {
    last load_limits returned loaded and identical(used.scan.listed, loaded)
  }

  claim before probes.compare(used) {
    last load_limits returned loaded and identical(used.scan.listed, loaded)
  }

  // The report is of all that was found, and bad input gives no part of one.
  claim before report.print(files, probed) {
    (last survey_files returned surveyed and identical(files, surveyed.0))
      and (last probes.compare returned findings and identical(probed, findings))
  }

  claim before report.print(_, _, columns) {
    columns.station == options.station and columns.unit == options.unit
  }

  claim if succeeds { last report.print returned code and result == code }
  claim if fails { Console.print never called }

  checkers = Checkers(load_limits(options.limits), check_compiled)
  (files, totals) = survey_files(options, span_size, checkers)
  probed = probes.compare(checkers)
  timings = totals.stopwatch.report(checkers)
  report.print(files, probed, options.columns(), checkers.scan.listed, totals.unknown, timings)
}

fn command(span_size: SpanSize, take check_compiled: CheckCompiled) -> u8 {
  claim run called or cli.read failed _
  claim if run returned _ { last run returned code and result == code }
  claim if run failed _ { result == 2 }

  options = cli.read<Options>("limitbench") catch e { return cli.report(e) }
  run(options, span_size, check_compiled) catch e {
    message = match e {
      BadInput(bad) => bad.message
      // io.Reader gives this one reason for both.
      io.Error(failure) if failure.reason is :busy =>
        "{failure.unquoted()}, or it shrank while it was being read"
      io.Error(failure) => "{failure.unquoted()}"
    }

    io.report(2, "limitbench: {system.unquoted_line(message)}")
  }
}

fn main() -> u8 {
  claim last command returned code and result == code

  command(survey.usual_span_size, Table.check)
}
