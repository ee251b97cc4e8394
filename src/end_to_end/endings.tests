// Which of README.md's four endings a run gets.
import server/scenarios { CommandResult, run_command, write_file }
import ../main { around_timings, one_limit, refusal, with_tool, without_timings }

test "a run in which no recorded reading has limits is inconclusive" with scenarios {
  with_tool(:real, () => {
    write_file("limits.csv", one_limit)
    write_file("lot.csv", "test,value\n7,5\n8,nan\n7,1\n")
    expect run_command("limits.csv lot.csv") == CommandResult {
      exit_code: 3,
      stdout: """
                         readings  pass  too_low  too_high  not_a_number  unknown  differ
        lot.csv                 3     0        0         0             0        3       0
        boundary probes        13     4        4         2             1        2       0
        Test 7 has no limits: 2 readings unknown.
        Test 8 has no limits: 1 reading unknown.

        INCONCLUSIVE: no recorded reading has limits.

        """,
    }
  })
}

test "a limits file with only a header is inconclusive" with scenarios {
  with_tool(:real, () => {
    write_file("limits.csv", "test,low,high\n")
    write_file("lot.csv", "test,value\n100,5\n100,5.2")
    expect run_command("--verdicts limits.csv lot.csv") == CommandResult {
      exit_code: 3,
      stdout: """
        lot.csv:2: test 100, value 5: unknown
        lot.csv:3: test 100, value 5.2: unknown
                         readings  pass  too_low  too_high  not_a_number  unknown  differ
        lot.csv                 2     0        0         0             0        2       0
        boundary probes         0     0        0         0             0        0       0
        Test 100 has no limits: 2 readings unknown.

        INCONCLUSIVE: no recorded reading has limits.

        """,
    }
  })
}

test "readings of a test with both bounds blank are inconclusive" with scenarios {
  with_tool(:real, () => {
    write_file("limits.csv", "{one_limit}400,,\n")
    write_file("a.csv", "test,value\n400,1001\n101,5\n")
    write_file("b.csv", "test,value\n400,nan\n")
    expect run_command("limits.csv a.csv b.csv") == CommandResult {
      exit_code: 3,
      stdout: """
                         readings  pass  too_low  too_high  not_a_number  unknown  differ
        a.csv                   2     0        0         0             0        2       0
        b.csv                   1     0        0         0             0        1       0
        boundary probes        20     4        4         2             1        9       0
        Test 101 has no limits: 1 reading unknown.
        Test 400 has no limits: 2 readings unknown.

        INCONCLUSIVE: no recorded reading has limits.

        """,
    }
  })
}

test "one reading with limits, in any file, is enough for IDENTICAL" with scenarios {
  with_tool(:real, () => {
    write_file("limits.csv", one_limit)
    write_file("a.csv", "test,value\n7,5\n100,{each("nan", "4", "5", "6")}\n")
    write_file("b.csv", "test,value\n8,5\n")
    ran = without_timings(run_command(each("limits.csv a.csv b.csv", "limits.csv b.csv a.csv")))
    expect ran.exit_code == 0 and ran.stdout.contains("\n\nIDENTICAL: ")
  })
}

test "a difference or bad input outranks having no readings with limits" with scenarios {
  with_tool(:faulty, () => {
    write_file("a.csv", "test,value\n7,5\n")
    ran = without_timings(run_command("limits a.csv"))
    expect ran.exit_code == 1 and ran.stdout.contains("\n\nDIFFERENT: ")

    write_file("limits.csv", one_limit)
    write_file("b.csv", "test,value\n8,5\n8,five\n")
    expect run_command("limits.csv a.csv b.csv")
      == refusal("b.csv: line 3: expected a value that fits a 64-bit float, or nan or inf")

    write_file("limits.csv", "test,low,high\n")
    write_file("lot.csv", "test,value\n")
    expect run_command("limits.csv lot.csv") == refusal("lot.csv: it has no readings")
  })
}

test "a run in which no reading could be compared with the station is inconclusive" with scenarios {
  with_tool(:real, () => {
    write_file("lot.csv", "test,value,result\n100,5,\n400,12,P\n")
    expect run_command("--station result limits lot.csv") == CommandResult {
      exit_code: 3,
      stdout: """
                         readings  pass  too_low  too_high  not_a_number  unknown  differ
        lot.csv                 2     1        0         0             0        1       0
        boundary probes        43    11        9         7             3       13       0
        Test 400 has no limits: 1 reading unknown.

                 matched  escapes  overkills  not_compared
        lot.csv        0        0          0             2

        INCONCLUSIVE: no reading could be compared with the station.

        """,
    }
  })
}

test "with no reading that has limits, the station decides the ending" with scenarios {
  (mark, exit_code, ending) = each(
    ("P", u8(3), "INCONCLUSIVE: no reading could be compared with the station."),
    ("F", 4, "CHANGED: the table overturns the station on 1 reading."),
  )
  with_tool(:real, () => {
    write_file("lot.csv", "test,value,result\n999,5,{mark}\n")
    ran = run_command("--station result limits lot.csv")
    expect ran.exit_code == exit_code and ran.stdout.split_text("\n\n").get(2) == "{ending}\n"
  })
}

test "one reading that matches the station, in any file, is enough for IDENTICAL" with scenarios {
  with_tool(:real, () => {
    write_file("c", "test,value,result\n400,12,P\n")
    write_file("d", "test,value,result\n100,5,\n{each("300,nan,F", "100,5,P")}\n")
    ran = run_command("--station result limits {each("c d", "d c")}")
    expect ran.exit_code == 0 and around_timings(ran).1.starts_with("IDENTICAL: ")
  })
}

test "a difference outranks an escape, and the station is compared with the table" with scenarios {
  with_tool(:faulty, () => {
    write_file("c", "test,value,result\n200,0.5,F\n")
    ran = run_command("--station result limits c")
    (audit, ending) = around_timings(ran)
    expect ran.exit_code == 1 and ending.starts_with("DIFFERENT: the checkers disagree on 2 ")
    expect audit.starts_with("c:2: test 200, value 0.5: escape, table says pass\n")
  })
}
