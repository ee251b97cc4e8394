// Compares the table's verdicts with those that the station recorded.
import ./comparison
import ./limits { Batch, Limit, TestNumber, Verdict }

// The station's verdict on a reading.
pub type Mark = accepted | rejected | blank

pub table Class | heading: Str {
  matched       | "matched"
  escape        | "escapes"
  overkill      | "overkills"
  not_compared  | "not_compared"
}

pub fn is_rejection(verdict: Verdict) -> Bool { verdict is :too_low | :too_high | :not_a_number }

// Returns none if both sides reject something, or neither does.
pub table disagreement(station_rejects: Bool, table_rejects: Bool) -> Class? {
  true  | false => :escape
  false | true  => :overkill
  _     | _     => none
}

pub fn classify(mark: Mark, verdict: Verdict) -> Class {
  claim (result == :escape) == (mark == :rejected and verdict is :pass | :unknown)
  claim (result == :overkill) == (mark != :rejected and verdict is not :pass | :unknown)

  // Nothing is a match unless both sides judged it, and they passed it alike or failed it alike.
  claim (result == :matched)
    == (mark != :blank and verdict != :unknown and (mark == :accepted) == (verdict == :pass))

  if disagreement(mark == :rejected, is_rejection(verdict)) is some(class) { return class }
  if mark == :blank or verdict == :unknown { :not_compared } else { :matched }
}

// A reading that's an escape or an overkill. `verdict` is the table's.
pub data Overturned {
  line: Int,
  value: F64,
  test_number: TestNumber,
  verdict: Verdict,
  class: Class,
}

pub fn Overturned.describe(self) -> Text {
  "{comparison.describe_reading(@test_number, @value)}: {@class.name}, table says {@verdict.name}"
}

// How some readings compare with the station's verdicts, so that they don't have to be kept.
pub type Audit {
  pub readonly overturned: List<Overturned> = [],
  by_class: [Int; Class.all.size] = [0; Class.all.size],
}
  // The escapes and overkills that are counted are the ones that are listed.
  claim every reading in @overturned { reading.class is :escape | :overkill }
  claim @by_class[Int(Class.escape)] == @overturned.count(reading => reading.class == :escape)
  claim @by_class[Int(Class.overkill)] == @overturned.count(reading => reading.class == :overkill)

pub fn Audit.new() -> Audit { Audit {} }

pub fn Audit.count(self, class: Class) -> Int { @by_class[Int(class)] }

pub fn Audit.readings(self) -> Int { @by_class.sum() }

// True if it lists all that `earlier` does, in the same order and ahead of any others.
pub spec fn Audit.begins_with(self, earlier: Audit) -> Bool {
  earlier.overturned.size <= @overturned.size
    and identical(@overturned[..earlier.overturned.size], earlier.overturned)
}

pub spec fn Audit.lists(self, reading: Overturned) -> Bool {
  any listed in @overturned { identical(listed, reading) }
}

// How many of the first `end` readings are in this class.
pub spec fn in_class(class: Class, marks: [Mark], verdicts: [Verdict], end: Int) -> Int {
  range_list(0, end).count(at => {
    marks.get(at) is some(mark)
      and verdicts.get(at) is some(verdict)
      and classify(mark, verdict) == class
  })
}

pub fn Audit.add(edit self, batch: Batch, lines: [Int], marks: [Mark], verdicts: [Verdict]) {
  require lines.size == batch.size(), marks.size == batch.size(), verdicts.size == batch.size()

  // Each reading is counted once, in its own class.
  claim @by_class.sum() == (old @by_class).sum() + batch.size()
  claim every class: Class {
    @count(class) == (old self).count(class) + in_class(class, marks, verdicts, marks.size)
  }

  // Each reading that just one side rejects is listed after what was there, with its own line.
  claim @begins_with(old self)
  claim every at, mark in marks {
    if (mark == :rejected) != (verdicts[at] is not :pass | :unknown) {
      @lists(Overturned {
        line: lines[at],
        value: batch.values[at],
        test_number: batch.test_numbers[at],
        verdict: verdicts[at],
        class: if mark == :rejected { :escape } else { :overkill },
      })
    }
  }

  for at, mark in marks {
    invariant @by_class.sum() == (old @by_class).sum() + at
    invariant every class: Class {
      @count(class) == (old self).count(class) + in_class(class, marks, verdicts, at)
    }

    class = classify(mark, verdicts[at])
    @by_class[Int(class)] += 1
    if class is :escape | :overkill {
      @overturned.push(Overturned {
        line: lines[at],
        value: batch.values[at],
        test_number: batch.test_numbers[at],
        verdict: verdicts[at],
        class,
      })
    }
  }
}

// Adds the audit of a later part of the file, which has `lines_before` lines before it.
pub fn Audit.append(edit self, later: Audit, lines_before: Int) {
  claim every class: Class {
    @count(class) == (old self).count(class) + later.count(class)
  }

  claim identical(
    @overturned,
    old @overturned + later.overturned.map(reading => Overturned {
      ..reading,
      line: lines_before + reading.line,
    }),
  )

  for reading in later.overturned {
    @overturned.push(Overturned { ..reading, line: lines_before + reading.line })
  }

  for i, count in later.by_class { @by_class[i] += count }
}

type TestCounts { escapes: Int = 0, overkills: Int = 0, on_bound: Int = 0 }

// Returns a line for each test that has an escape or an overkill in any of the audits.
pub fn test_lines(audits: [read Audit], listed: [Limit]) -> List<Text> {
  limit_of = Map.of(listed, limit => (limit.test_number, limit))
  var by_test = Map<TestNumber, TestCounts>()
  for audit in audits {
    for reading in audit.overturned {
      edit counts = by_test.get_or_insert(reading.test_number, TestCounts {})
      if reading.class == :escape { counts.escapes += 1 } else { counts.overkills += 1 }
      if limit_of.get(reading.test_number) is some(limit) and limit.has_bound_at(reading.value) {
        counts.on_bound += 1
      }
    }
  }

  by_test.into_list().sorted_by(entry => entry.0).map(((test_number, counts)) => {
    "Test {test_number}: escapes {counts.escapes.with_commas()},"
      + " overkills {counts.overkills.with_commas()}, on a bound {counts.on_bound.with_commas()}."
  })
}
