// Decides how a run ends: the report's last line, whether it has timings, and the exit code.
import ./comparison { Findings }
import ./limits { Verdict }
import ./survey { FileResult }

// This is README.md's table of endings.
pub table Ending | word: Str      | has_timings: Bool | exit_code: u8 {
  different      | "DIFFERENT"    | true              | 1
  changed        | "CHANGED"      | false             | 4
  inconclusive   | "INCONCLUSIVE" | false             | 3
  identical      | "IDENTICAL"    | true              | 0
}

// All that the ending depends on.
pub data Summary {
  differences: Int,   // between the checkers, on recorded readings and probes
  has_limits: Bool,   // some recorded reading has limits
  has_station: Bool,  // the user asked for a comparison with the station
  overturned: Int,    // escapes and overkills
  has_match: Bool,    // some reading matched the station's verdict
}

pub fn Summary.ending(self) -> Ending {
  spec is_different = @differences != 0
  spec is_changed = not is_different and @has_station and @overturned != 0
  spec is_cleared =
    not is_different and @has_limits and (not @has_station or (@overturned == 0 and @has_match))

  claim (result.exit_code, result.word, result.has_timings)
    == if is_different {
      (1, "DIFFERENT", true)
    } else if is_changed {
      (4, "CHANGED", false)
    } else if is_cleared {
      (0, "IDENTICAL", true)
    } else {
      (3, "INCONCLUSIVE", false)
    }

  if @differences != 0 { return :different }
  if @has_station and @overturned != 0 { return :changed }
  if (@has_station and not @has_match) or not @has_limits { return :inconclusive }
  :identical
}

fn Summary.reason(self) -> Text {
  match @ending() {
    :different => "the checkers disagree on {@differences.with_noun("reading", "readings")}."
      + " Keep the compiled table off the line."
    :changed => "the table overturns the station on {@overturned.with_noun("reading", "readings")}."
    :inconclusive if @has_station and not @has_match =>
      "no reading could be compared with the station."
    :inconclusive => "no recorded reading has limits."
    :identical => "the two checkers gave the same verdict on every reading."
  }
}

pub fn Summary.last_line(self) -> Text {
  claim result.starts_with("{@ending().word}:")
  claim if @differences == 0 and @has_station and @overturned == 0 and not @has_match {
    result == "INCONCLUSIVE: no reading could be compared with the station."
  }

  "{@ending().word}: {@reason()}"
}

pub fn summarize(files: [FileResult], probed: Findings, has_station: Bool) -> Summary {
  claim result.differences
    == files.sum(file => file.survey.findings.differences) + probed.differences
  claim result.has_limits == files.any(file => file.survey.findings.has_reading_with_limits())
  claim result.has_station == has_station
  claim result.overturned == files.sum(file => file.survey.audit.overturned.size)
  claim result.has_match == files.any(file => file.survey.audit.count(:matched) > 0)

  // The table is never cleared if it overturns the station, or nothing was compared with that.
  claim if has_station and result.ending().exit_code == 0 {
    (any file in files { file.survey.audit.count(:matched) > 0 })
      and (every file in files {
        file.survey.audit.count(:escape) == 0 and file.survey.audit.count(:overkill) == 0
      })
  }

  // The table is never cleared by a run in which no recorded reading met a limit.
  claim if result.ending().exit_code == 0 {
    any file in files {
      any verdict: Verdict {
        verdict != :unknown and file.survey.findings.count(verdict) > 0
      }
    }
  }

  Summary {
    differences: files.sum(file => file.survey.findings.differences) + probed.differences,
    has_limits: files.any(file => file.survey.findings.has_reading_with_limits()),
    has_station,
    overturned: files.sum(file => file.survey.audit.overturned.size),
    has_match: files.any(file => file.survey.audit.count(:matched) > 0),
  }
}
