// Prints the report: the tally, the comparison with the station, the timings and the ending.
import printf
import ./comparison { Findings, Outcome, UnknownTests }
import ./endings
import ./limits { Limit }
import ./recordings { Columns }
import ./station { Class, Overturned }
import ./survey { FileResult }

fn file_line(name: Str, outcome: Outcome) -> Text { "{name}:{outcome.line}: {outcome.describe()}" }

fn probe_line(outcome: Outcome) -> Text { "boundary probe: {outcome.describe()}" }

fn overturned_line(name: Str, reading: Overturned) -> Text {
  "{name}:{reading.line}: {reading.describe()}"
}

// For a function's claims, whether it has printed each reading that the findings list.
spec fn prints_findings(files: [FileResult], probed: Findings) -> Bool {
  (every file in files {
    every outcome in file.survey.findings.shown {
      Console.print(file_line(file.name, outcome)) called
    }
  }) and (every outcome in probed.shown { Console.print(probe_line(outcome)) called })
}

// For a function's claims, whether it has printed each escape and overkill.
spec fn prints_overturned(files: [FileResult]) -> Bool {
  every file in files {
    every reading in file.survey.audit.overturned {
      Console.print(overturned_line(file.name, reading)) called
    }
  }
}

// Prints the readings that are listed, and then the tally.
fn print_findings(files: [FileResult], probed: Findings, unknown: UnknownTests) {
  claim prints_findings(files, probed)

  for file in files {
    for outcome in file.survey.findings.shown { Console.print(file_line(file.name, outcome)) }
  }

  for outcome in probed.shown { Console.print(probe_line(outcome)) }

  var tallies = files.map(file => file.survey.findings.tally(file.name))
  tallies.push(probed.tally("boundary probes"))
  Console.print(comparison.tally_table(tallies).trim_end())
  for line in unknown.lines() { Console.print(line) }
}

fn audit_table(files: [FileResult], has_units: Bool) -> Text {
  var headings: List<Text> = Class.all.map(class => class.heading)
  if has_units { headings.extend(["units", "unit_escapes", "unit_overkills"]) }

  rows = files.map(file => {
    var counts = Class.all.map(class => file.survey.audit.count(class))
    if has_units {
      classes = file.survey.units.overturned().map(unit => unit.1)
      counts.push(file.survey.units.size())
      for class in [Class.escape, :overkill] { counts.push(classes.count(other => other == class)) }
    }

    (file.name, counts)
  })

  comparison.count_table(headings, rows)
}

// Prints the part of the report that compares the table with the station.
fn print_audits(files: [FileResult], has_units: Bool, listed: [Limit]) {
  claim prints_overturned(files)

  Console.print("")
  for file in files {
    for reading in file.survey.audit.overturned {
      Console.print(overturned_line(file.name, reading))
    }
  }

  for line in station.test_lines(files.map(file => file.survey.audit), listed) {
    Console.print(line)
  }

  for file in files {
    for (unit, class) in file.survey.units.overturned() {
      Console.print("{file.name}: unit {printf.replace_control_chars(unit)}: {class.name}")
    }
  }

  Console.print(audit_table(files, has_units).trim_end())
}

// Prints the report, and returns the exit code.
pub fn print(
  files: [FileResult],
  probed: Findings,
  columns: Columns,
  listed: [Limit],
  unknown: UnknownTests,
  timings: Str,
) -> u8 {
  // Every difference is printed, and with --station so is every escape and overkill.
  claim prints_findings(files, probed)
  claim if columns.station is not none { prints_overturned(files) }

  // The last line and the exit code are those of all the files and probes.
  claim last endings.summarize(files, probed, columns.station is not none) returned whole
    and result == whole.ending().exit_code
    and last Console.print(line) returned _
    and line == "\n{whole.last_line()}"

  print_findings(files, probed, unknown)
  if columns.station is not none { print_audits(files, columns.unit is not none, listed) }

  summary = endings.summarize(files, probed, columns.station is not none)
  if summary.ending().has_timings { Console.print("\n{timings}") }
  Console.print("\n{summary.last_line()}")
  summary.ending().exit_code
}
