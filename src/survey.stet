// Runs both checkers on each file of readings as it's read, and on all cores if the file is large.
//
// A large file is cut into spans of bytes. A span has the rows that begin in it. The core that
// reads one guesses that its first line begins a row, which is wrong only if a quoted cell has a
// line break there. That's noticed when the spans are joined in order, and the span is then read
// again.
import cores
import io
import system
import ./benchmark { Stopwatch }
import ./checkers { Checkers }
import ./comparison { Findings, Outcome, UnknownTests, differences_found }
import ./formats { BadLine }
import ./input { Input, read_file, read_stream }
import ./limits { TestNumber, Verdict }
import ./plain_rows { Layout }
import ./recordings { Columns, Parser, Recording }
import ./station { Audit, Class, Overturned }
import ./units { Units }

pub type SpanSize = Size where it > 0

// Larger spans leave cores idle for longer at the end of a file, and smaller ones cost more to
// start.
pub const usual_span_size = 256 * 1024

// What has come of the readings of one file, or of a span of it.
pub data Survey { findings: Findings, audit: Audit, units: Units }

pub fn Survey.new(shows_all: Bool) -> Survey {
  Survey { findings: Findings(shows_all), audit: Audit.new(), units: Units.new() }
}

pub data FileResult { name: Text, survey: Survey }

// What the report gives once for the whole run, and so is carried from each file to the next.
pub data RunTotals { unknown: UnknownTests, stopwatch: Stopwatch }

pub fn RunTotals.new() -> RunTotals {
  RunTotals { unknown: UnknownTests.new(), stopwatch: Stopwatch.new() }
}

// For a function's claims, how many of the readings that it has checked so far got this verdict.
spec fn verdicts_given(verdict: Verdict) -> Int {
  Checkers.verdicts.calls.sum(call => call.result?.0.count_of(verdict) else 0)
}

// True if it has lost no escape, overkill, unit or rejection of a unit since `earlier`.
spec fn Survey.keeps_station_results(self, earlier: Survey) -> Bool {
  @audit.begins_with(earlier.audit) and @units.includes(earlier.units)
}

fn Survey.check(edit self, edit totals: RunTotals, recording: Recording, checkers: Checkers) {
  spec batch = recording.batch
  spec by_scan = checkers.scan.check(batch)
  spec by_table = checkers.check_compiled(batch)

  claim @findings.begins_with(old @findings)
  claim @findings.differences == old @findings.differences + differences_found()
  claim differences_found() == comparison.differing(by_scan, by_table).size
  claim every at in comparison.differing(by_scan, by_table) {
    @findings.lists(Outcome {
      line: recording.lines[at],
      value: batch.values[at],
      test_number: batch.test_numbers[at],
      naive: by_scan[at],
      compiled: by_table[at],
    })
  }

  claim every verdict: Verdict {
    @findings.count(verdict) == (old @findings).count(verdict) + by_scan.count_of(verdict)
  }

  claim every verdict: Verdict { verdicts_given(verdict) == by_scan.count_of(verdict) }

  claim every test_number: TestNumber {
    totals.unknown.count(test_number)
      == (old totals.unknown).count(test_number)
        + comparison.unknown_among(range_list(0, batch.size()), batch, by_scan, test_number)
  }

  // It's the table's verdicts that are compared with the station's.
  claim @audit.begins_with(old @audit)
  claim every class: Class {
    @audit.count(class)
      == (old @audit).count(class)
        + station.in_class(class, recording.marks, by_table, recording.marks.size)
  }

  claim every at, mark in recording.marks {
    class = station.classify(mark, by_table[at])
    if class is :escape | :overkill {
      @audit.lists(Overturned {
        line: recording.lines[at],
        value: batch.values[at],
        test_number: batch.test_numbers[at],
        verdict: by_table[at],
        class,
      })
    }
  }

  claim @units.adds_rows(old @units, recording.units, recording.marks, by_table)

  (naive, compiled) = checkers.verdicts(recording.batch)
  totals.stopwatch.add(recording.batch, naive, checkers)
  @findings.add(recording.batch, naive, compiled, at => recording.lines[at])
  totals.unknown.add(recording.batch, naive)
  if not recording.marks.is_empty() {
    @audit.add(recording.batch, recording.lines, recording.marks, compiled)
  }

  if not recording.units.is_empty() { @units.add(recording.units, recording.marks, compiled) }
}

// Checks the rows that `Parser.read_rows` reads. The claims also hold for those before a bad one.
fn Survey.add_rows(
  edit self,
  edit totals: RunTotals,
  edit input: Input,
  edit parser: Parser,
  until: Size,
  read_at: fn(Size, edit [u8]) -> Size fails io.Error,
  checkers: Checkers,
) {
  claim @findings.differences == old @findings.differences + differences_found()
  claim every verdict: Verdict {
    @findings.count(verdict) == (old @findings).count(verdict) + verdicts_given(verdict)
  }

  claim every Survey.check(checked) returned _ { @findings.begins_with(checked.findings) }
  claim every Survey.check(checked) returned _ { @keeps_station_results(checked) }

  parser.read_rows(edit input, until, read_at, recording => {
    @check(edit totals, recording, checkers)
  })
}

// The rows from the offset `start` to `end`. Its lines are numbered from `start`.
// `mistake` is what stopped it early, which may only be the result of a wrong guess.
type Span {
  start: Int,
  end: Int,
  lines: Int,
  survey: Survey,
  totals: RunTotals,
  mistake: BadLine? = none,
}

fn Span.append(edit self, take next: Span, checkers: Checkers) {
  require next.start == @end

  spec earlier = old @survey.findings
  spec later = (old next).survey.findings

  claim fails == (next.mistake is not none)
  claim if succeeds {
    @start == old @start and @end == next.end and @lines == old @lines + next.lines
  }

  claim if succeeds {
    @survey.findings.differences == earlier.differences + later.differences
  }

  claim if succeeds {
    identical(
      @survey.findings.shown,
      earlier.shown
        + later.shown.map(outcome => Outcome { ..outcome, line: old @lines + outcome.line }),
    )
  }

  claim if succeeds {
    every verdict: Verdict {
      @survey.findings.count(verdict) == earlier.count(verdict) + later.count(verdict)
    }
  }

  claim if succeeds {
    every test_number: TestNumber {
      @totals.unknown.count(test_number)
        == (old @totals.unknown).count(test_number) + (old next).totals.unknown.count(test_number)
    }
  }

  claim if succeeds {
    identical(
      @survey.audit.overturned,
      old @survey.audit.overturned + (old next).survey.audit.overturned.map(reading => {
        Overturned { ..reading, line: old @lines + reading.line }
      }),
    )
  }

  claim if succeeds {
    every class: Class {
      @survey.audit.count(class)
        == (old @survey.audit).count(class) + (old next).survey.audit.count(class)
    }
  }

  claim if succeeds {
    @survey.units.joins(old @survey.units, (old next).survey.units)
  }

  if next.mistake is some(bad) { fail BadLine { ..bad, line: @lines + bad.line } }
  @totals.stopwatch.append(next.totals.stopwatch, checkers)
  @survey.findings.append(next.survey.findings, @lines)
  @survey.audit.append(next.survey.audit, @lines)
  @survey.units.append(next.survey.units)
  @totals.unknown.append(next.totals.unknown)
  @lines += next.lines
  @end = next.end
}

// A file whose header has been read.
type LargeFile { file: io.File, size: Size, layout: Layout, shows_all: Bool }

// Reads the rows that begin from the offset `from` up to `until`. `from` comes after the header.
fn LargeFile.read_span(self, from: Size, until: Size, checkers: Checkers) -> Span {
  claim if succeeds { result.survey.findings.differences == differences_found() }
  claim if succeeds {
    every verdict: Verdict {
      result.survey.findings.count(verdict) == verdicts_given(verdict)
    }
  }

  claim if succeeds {
    every Survey.check(checked) returned _ { result.survey.findings.begins_with(checked.findings) }
  }

  claim if succeeds {
    every Survey.check(checked) returned _ { result.survey.keeps_station_results(checked) }
  }

  var input = Input.at(from - 1)
  input.skip_line(until, (at, edit into) => read_file(@file, @size, at, edit into))
  start = input.position

  var survey = Survey(@shows_all), totals = RunTotals.new()
  var parser = Parser.after_header(@layout), mistake: BadLine? = none
  survey.add_rows(
    edit totals,
    edit input,
    edit parser,
    until,
    (at, edit into) => read_file(@file, @size, at, edit into),
    checkers,
  ) catch BadLine(bad) {
    mistake = bad
  }

  Span { start, end: input.position, lines: parser.lines, survey, totals, mistake }
}

fn Survey.add_in_spans(
  take self,
  edit totals: RunTotals,
  take file: io.File,
  size: Size,
  columns: Columns,
  span_size: SpanSize,
  checkers: Checkers,
) -> Survey {
  // Nothing that has been joined is lost.
  claim if succeeds {
    every Span.append(joined, _) returned _ { result.findings.begins_with(joined.survey.findings) }
  }

  claim if succeeds {
    Span.append never called
      or (any Span.append(joined, _) returned _ {
        joined.end == size and identical((joined.survey, joined.totals), (result, totals))
      })
  }

  var input = Input.at(0), parser = Parser(columns)
  parser.read_rows(
    edit input,
    0,
    (at, edit into) => read_file(file, size, at, edit into),
    _ => panic("no row begins before offset 0"),
  )
  layout = parser.layout else panic("a file with no header is refused")
  large = LargeFile { file, size, layout, shows_all: @findings.shows_all }

  header_end = input.position
  untils =
    List.filled_by((size - header_end).ceil_div(span_size), i => header_end + (i + 1) * span_size)
  header = Span {
    start: 0,
    end: header_end,
    lines: parser.lines,
    survey: self,
    totals: replace(edit totals, RunTotals.new()),
  }

  whole = cores.fold(
    untils,
    :in_order,
    header,
    until => {
      // A core hands over the span just as it was read.
      claim if succeeds {
        last LargeFile.read_span returned read and identical(result.1, read)
      }

      (until, large.read_span(until - span_size, until, checkers))
    },
    (edit done, take guess) => {
      // What's joined is a span just as it was read, and nothing else changes what's done.
      claim before Span.append(so_far, next) {
        identical(so_far, old done)
          and (identical(next, guess.1)
            or (last LargeFile.read_span returned again and identical(next, again)))
      }

      claim if succeeds {
        (Span.append never called and identical(done, old done))
          or (last Span.append(joined, _) returned _ and identical(done, joined))
      }

      (until, span) = take guess
      if span.start == done.end {
        done.append(span, checkers)
      } else if done.end < min(until, size) {
        done.append(large.read_span(done.end, until, checkers), checkers)
      }
    },
  )

  prove Span.append never called
    or (any Span.append(joined, _) returned _ { identical(joined, whole) })

  if whole.end != size { panic("the spans cover the file") }
  totals = take whole.totals
  take whole.survey
}

fn Survey.add_in_order(
  take self,
  edit totals: RunTotals,
  take reader: io.Reader,
  columns: Columns,
  checkers: Checkers,
) -> Survey {
  claim if succeeds {
    result.findings.differences == @findings.differences + differences_found()
  }

  claim if succeeds {
    every verdict: Verdict {
      result.findings.count(verdict) == @findings.count(verdict) + verdicts_given(verdict)
    }
  }

  claim if succeeds {
    every Survey.check(checked) returned _ { result.findings.begins_with(checked.findings) }
  }

  claim if succeeds {
    every Survey.check(checked) returned _ { result.keeps_station_results(checked) }
  }

  var survey = self, input = Input.at(0), parser = Parser(columns)
  survey.add_rows(
    edit totals,
    edit input,
    edit parser,
    system.no_limit,
    (_, edit into) => read_stream(edit reader, edit into),
    checkers,
  )

  survey
}

// Adds a file's readings. It's read on one core if it's a pipe, or no larger than a span.
pub fn Survey.add_file(
  take self,
  edit totals: RunTotals,
  path: Path,
  columns: Columns,
  span_size: SpanSize,
  checkers: Checkers,
) -> Survey {
  claim if succeeds {
    (last Survey.add_in_spans(_, left) returned survey
        and identical((result, totals), (survey, left)))
      or (last Survey.add_in_order(_, left) returned survey
        and identical((result, totals), (survey, left)))
  }

  // It's opened and measured just once, so that a change to it can't slip in between.
  file = io.open(path)
  reader = file.reader()
  if reader.size() is some(size) and size > span_size {
    @add_in_spans(edit totals, file, size, columns, span_size, checkers)
  } else {
    @add_in_order(edit totals, reader, columns, checkers)
  }
}
