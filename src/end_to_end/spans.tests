// How a file is read: in spans on several cores, from a failing disk, and while it changes.
import sim
import server/scenarios { CommandResult, run_command, write_file }
import ../main { limits_file, refusal, run_once, with_tool, without_timings }
import ../survey { SpanSize }

// Its quoted cells hold lines that look like rows, like mistakes and like the start of a quote.
const awkward_file = "\n\"a\nname\",test,value\r\nx,100,5\n\"\ny,200,0.5\n\",200,0.5\r\n\n"
  + "\"a\nb,c\n\"\"\n\",999,1\n{"long".repeat(20)},300,nan\n\"\n\",999,2\n"
  + "z,100,4\n".repeat(12)
  + "z,200,0.5"

test "the report is the same wherever a file is cut into spans" with scenarios {
  set_time_limit(120s)

  arguments = each("limits b lot.csv a", "--verdicts limits lot.csv")
  whole = without_timings(run_once(:faulty_in_spans(1 << 20), arguments, awkward_file))
  expect whole.stdout.contains("lot.csv:5: test 200, value 0.5: DIFFERS")
  expect whole.stdout.contains("lot.csv:28: test 200, value 0.5: DIFFERS")
  span_size = each(1, 2, 3, 5, 7, 8, 13, 30, 100, awkward_file.size - 1)
  expect without_timings(run_once(:faulty_in_spans(span_size), arguments, awkward_file)) == whole
}

test "the first mistake is the one reported, wherever a file is cut into spans" with scenarios {
  set_time_limit(120s)

  (mistake, message) = each(
    ("z,1,x\nz,x,1\n", "expected a value that fits a 64-bit float, or nan or inf"),
    ("\"z,1,1\nz,1,1\nz,1,1\n", "a quote isn't closed"),
  )
  expect run_once(
    :faulty_in_spans(each(1, 7, 30, 100, 1 << 20)),
    "limits a lot.csv absent",
    "{awkward_file}\n{mistake}",
  ) == refusal("lot.csv: line 29: {message}")
}

test "a difference deep in a large file is reported, with the usual spans" with scenarios {
  set_time_limit(120s)

  passing = "200,0.25\n"
  with_tool(:faulty, () => {
    write_file("limits", "test,low,high\n200,>0,<0.5\n")
    write_file("c", "test,value\n{passing.repeat(99_998)}200,0.5\n{passing.repeat(100_001)}")
    expect without_timings(run_command("limits c")) == CommandResult {
      exit_code: 1,
      stdout: """
        c:100000: test 200, value 0.5: DIFFERS, naive says too_high, compiled says pass
        boundary probe: test 200, value 0.5: DIFFERS, naive says too_high, compiled says pass
                         readings     pass  too_low  too_high  not_a_number  unknown  differ
        c                 200,000  199,999        0         1             0        0       1
        boundary probes        13        2        5         3             1        2       1

        DIFFERENT: the checkers disagree on 2 readings. Keep the compiled table off the line.

        """,
    }
  })
}

test "the report is the same in whatever order the cores read their spans" with scenarios {
  set_time_limit(120s)

  with_tool(:faulty_in_spans(30), () => {
    write_file("c", awkward_file)
    whole = without_timings(run_command("limits b c"))
    expect without_timings(simulate(only: [], () => run_command("limits b c"))) == whole
  })
}

test "units come out the same in whatever order the cores read their spans" with scenarios {
  set_time_limit(120s)

  between = "C,100,5,P\n".repeat(6)
  with_tool(:real_in_spans(30), () => {
    write_file(
      "c",
      "u,test,value,r\nB,100,5,P\nA,100,5,F\n{between}D,100,4,P\nA,100,4,P\nB,100,5,F",
    )
    whole = run_command("--station r --unit u limits c")
    expect whole.stdout.contains(".\nc: unit B: escape\nc: unit D: overkill\n ")
    expect simulate(only: [], () => run_command("--station r --unit u limits c")) == whole
  })
}

test "if the disk fails, the report is whole or there's none" with scenarios {
  set_time_limit(120s)

  with_tool(:faulty_in_spans(30), () => {
    write_file("c", awkward_file)
    whole = without_timings(run_command("limits b c"))

    // The tool saves nothing, so killing it would leave nothing to check.
    ran = simulate(except: [:crash, :power_loss], () => run_command("limits b c"))
    if ran.exit_code == 2 {
      expect ran.stdout == "" and ran.stderr.starts_with("limitbench: ")
    } else {
      expect without_timings(ran) == whole
    }
  })
}

const plain_file = "test,value\n" + "100,5\n".repeat(20)

// Whether a run read a file as it was before a change or after it, or else stopped.
type Saw = changed | original | stopped

// Runs the tool once for each of its file operations, and changes a file just before that one.
fn change_during_runs(span_size: SpanSize, name: Str, original: Str, changed: Str) -> List<Saw> {
  var saw = List<Saw>()
  with_tool(:faulty_in_spans(span_size), () => {
    write_file("c", plain_file)
    write_file(name, changed)
    on_changed = without_timings(run_command("limits c"))
    write_file(name, original)
    on_original = without_timings(run_command("limits c"))
    expect on_changed != on_original

    loop {
      write_file(name, original)
      (ran, change) = sim.pause_at_file_operation(
        saw.size + 1,
        1m,
        () => run_command("limits c"),
        _ => write_file(name, changed),
      )
      if change is none { break }
      if ran.exit_code == 2 {
        expect ran == refusal("{name}: it's busy, or it shrank while it was being read")
        saw.push(:stopped)
      } else {
        report = without_timings(ran)
        expect report == on_changed or report == on_original
        saw.push(if report == on_changed { :changed } else { :original })
      }
    }
  })

  saw
}

test "once a file is open, what's added is left out, and shrinking stops the run" with scenarios {
  set_time_limit(120s)

  // Both changes leave a valid file, so only its size gives them away.
  (name, original, last_rows) =
    each(("limits", limits_file, "400,,\n"), ("c", plain_file, "100,5\n".repeat(10)))
  longer = original + if name == "c" { "200,0.5\n" } else { "500,>1,\n" }
  shorter = original.trim_suffix(last_rows)

  // The file is open from the same moment, whether or not it's then read in spans.
  opening = change_during_runs(1 << 20, name, original, shorter).count(saw => saw == :changed)
  span_size = each(50, 1 << 20)

  grown = change_during_runs(span_size, name, original, longer)
  expect grown.size > opening
  expect grown
    == List.filled_by(grown.size, at => if at < opening { Saw.changed } else { :original })

  // A file that has already been read to its end may shrink.
  shrunk = change_during_runs(span_size, name, original, shorter)
  expect shrunk.find(:stopped) == opening
  expect shrunk.chunks_by(saw => saw).map(alike => alike[0]) == [:changed, :stopped, :original]
}
