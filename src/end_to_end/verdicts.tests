// The verdicts, the tally and the differences between the checkers.
import server/scenarios { CommandResult, run_command, write_file }
import ../main { with_tool, without_timings }

test "checkers that agree get a tally and exit code 0" with scenarios {
  with_tool(:real, () => {
    expect without_timings(run_command("limits a b")) == CommandResult {
      stdout: """
                         readings  pass  too_low  too_high  not_a_number  unknown  differ
        a                       7     2        1         1             1        2       0
        b                       2     0        0         1             0        1       0
        boundary probes        43    11        9         7             3       13       0
        Test 400 has no limits: 1 reading unknown.
        Test 999 has no limits: 2 readings unknown.

        IDENTICAL: the two checkers gave the same verdict on every reading.

        """,
    }
  })
}

test "--verdicts lists every reading" with scenarios {
  with_tool(:real, () => {
    expect run_command("--verdicts limits a").stdout.lines().first_items(7) == [
      "a:2: test 100, value 5.25: pass",
      "a:3: test 200, value 0.5: too_high",
      "a:5: test 200, value 0: too_low",
      "a:6: test 300, value -Infinity: pass",
      "a:7: test 300, value NaN: not_a_number",
      "a:8: test 999, value 1: unknown",
      "a:9: test 400, value 1: unknown",
    ]
  })
}

test "each difference is reported by file and line, with exit code 1" with scenarios {
  with_tool(:faulty, () => {
    expect without_timings(run_command("limits a b")) == CommandResult {
      exit_code: 1,
      stdout: """
        a:3: test 200, value 0.5: DIFFERS, naive says too_high, compiled says pass
        b:3: test 200, value 0.5: DIFFERS, naive says too_high, compiled says pass
        boundary probe: test 200, value 0.5: DIFFERS, naive says too_high, compiled says pass
                         readings  pass  too_low  too_high  not_a_number  unknown  differ
        a                       7     2        1         1             1        2       1
        b                       2     0        0         1             0        1       1
        boundary probes        43    11        9         7             3       13       1
        Test 400 has no limits: 1 reading unknown.
        Test 999 has no limits: 2 readings unknown.

        DIFFERENT: the checkers disagree on 3 readings. Keep the compiled table off the line.

        """,
    }
  })
}

test "a fault at a bound is caught even if no recorded reading is on it" with scenarios {
  with_tool(:faulty, () => {
    write_file("tame", "test,value\n200,0.25\n")
    ran = run_command("limits tame")
    expect ran.exit_code == 1
    expect ran.stdout.starts_with("boundary probe: test 200, value 0.5: DIFFERS")
  })
}

// Probes are made 64 limits at a time, so these are at both ends of each group.
test "a fault is caught on a probe, however far down the limits its test is" with scenarios {
  position = each(0, 63, 64, 127, 128, 149)
  rows = List.filled_by(150, i => if i == position {
    "200,>0,<0.5\n"
  } else {
    "{1000 + 10 * i},>0,<0.5\n"
  })

  with_tool(:faulty, () => {
    write_file("many", "test,low,high\n{rows.join("")}")
    write_file("tame", "test,value\n200,0.25\n")
    expect without_timings(run_command("many tame")) == CommandResult {
      exit_code: 1,
      stdout: """
        boundary probe: test 200, value 0.5: DIFFERS, naive says too_high, compiled says pass
                         readings  pass  too_low  too_high  not_a_number  unknown  differ
        tame                    1     1        0         0             0        0       0
        boundary probes     1,950   300      750       450           150      300       1

        DIFFERENT: the checkers disagree on 1 reading. Keep the compiled table off the line.

        """,
    }
  })
}
