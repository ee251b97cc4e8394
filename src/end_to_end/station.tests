// What --station and --unit add to the report.
import server/scenarios { CommandResult, run_command, write_file }
import ../main { around_timings, run_once, with_tool }

test "escapes and overkills are listed, and then counted by test and by file" with scenarios {
  with_tool(:real, () => {
    write_file(
      "lot.csv",
      """
        test,value,result
        100,5.25,P
        200,0.5,P
        300,nan,pass
        100,5.2,F
        200,0.7,Pass
        100,4.7,FAIL
        100,4.75,f

        """,
    )
    expect run_command("--station result limits lot.csv") == CommandResult {
      exit_code: 4,
      stdout: """
                         readings  pass  too_low  too_high  not_a_number  unknown  differ
        lot.csv                 7     3        1         2             1        0       0
        boundary probes        43    11        9         7             3       13       0

        lot.csv:3: test 200, value 0.5: overkill, table says too_high
        lot.csv:4: test 300, value NaN: overkill, table says not_a_number
        lot.csv:5: test 100, value 5.2: escape, table says pass
        lot.csv:6: test 200, value 0.7: overkill, table says too_high
        lot.csv:8: test 100, value 4.75: escape, table says pass
        Test 100: escapes 2, overkills 0, on a bound 1.
        Test 200: escapes 0, overkills 2, on a bound 1.
        Test 300: escapes 0, overkills 1, on a bound 0.
                 matched  escapes  overkills  not_compared
        lot.csv        2        2          3             0

        CHANGED: the table overturns the station on 5 readings.

        """,
    }
  })
}

test "--verdicts lists its readings apart from those that overturn the station" with scenarios {
  with_tool(:real, () => {
    write_file(
      "lot.csv",
      """
        test,value,result
        400,1001,P
        999,3.3,F
        100,5,
        300,90,
        400,nan,
        300,-40,P

        """,
    )
    expect run_command("--verdicts --station result limits lot.csv") == CommandResult {
      exit_code: 4,
      stdout: """
        lot.csv:2: test 400, value 1001: unknown
        lot.csv:3: test 999, value 3.3: unknown
        lot.csv:4: test 100, value 5: pass
        lot.csv:5: test 300, value 90: too_high
        lot.csv:6: test 400, value NaN: unknown
        lot.csv:7: test 300, value -40: pass
                         readings  pass  too_low  too_high  not_a_number  unknown  differ
        lot.csv                 6     2        0         1             0        3       0
        boundary probes        43    11        9         7             3       13       0
        Test 400 has no limits: 2 readings unknown.
        Test 999 has no limits: 1 reading unknown.

        lot.csv:3: test 999, value 3.3: escape, table says unknown
        lot.csv:5: test 300, value 90: overkill, table says too_high
        Test 300: escapes 0, overkills 1, on a bound 0.
        Test 999: escapes 1, overkills 0, on a bound 0.
                 matched  escapes  overkills  not_compared
        lot.csv        1        1          1             3

        CHANGED: the table overturns the station on 2 readings.

        """,
    }
  })
}

test "zeros, infinities and bounds that cross are judged as numbers" with scenarios {
  limits_text = "test,low,high\n1,>0,\n2,>=0,<inf\n3,>=2,<=1\n"
  lot = "test,value,result\n1,-0,P\n1,inf,P\n2,-0.0,P\n2,inf,P\n3,1.5,F\n3,3,F\n"
  ran = run_once(:real, "--verdicts --station result limits.csv lot.csv", lot, limits_text)
  expect ran == CommandResult {
    exit_code: 4,
    stdout: """
      lot.csv:2: test 1, value -0: too_low
      lot.csv:3: test 1, value Infinity: pass
      lot.csv:4: test 2, value -0: pass
      lot.csv:5: test 2, value Infinity: too_high
      lot.csv:6: test 3, value 1.5: too_low
      lot.csv:7: test 3, value 3: too_high
                       readings  pass  too_low  too_high  not_a_number  unknown  differ
      lot.csv                 6     2        2         2             0        0       0
      boundary probes        36     9       16         6             3        2       0

      lot.csv:2: test 1, value -0: overkill, table says too_low
      lot.csv:5: test 2, value Infinity: overkill, table says too_high
      Test 1: escapes 0, overkills 1, on a bound 1.
      Test 2: escapes 0, overkills 1, on a bound 1.
               matched  escapes  overkills  not_compared
      lot.csv        4        0          2             0

      CHANGED: the table overturns the station on 2 readings.

      """,
  }
}

test "the highest test number is read, and a value is rounded before it's judged" with scenarios {
  limits_text = "test,low,high\n4294967295,,<0.5\n0,>=-1.5e-3,\n"
  lot = "test,value,result\n4294967295,0.49999999999999999999,P\n"
    + "4294967295,0.49999999999999994,P\n000,-0.0015,P\n4294967294,1,P\n"
  ran = run_once(:real, "--verdicts --station result limits.csv lot.csv", lot, limits_text)
  expect ran == CommandResult {
    exit_code: 4,
    stdout: """
      lot.csv:2: test 4294967295, value 0.5: too_high
      lot.csv:3: test 4294967295, value 0.49999999999999994: pass
      lot.csv:4: test 0, value -0.0015: pass
      lot.csv:5: test 4294967294, value 1: unknown
                       readings  pass  too_low  too_high  not_a_number  unknown  differ
      lot.csv                 4     2        0         1             0        1       0
      boundary probes        18     9        2         3             2        2       0
      Test 4294967294 has no limits: 1 reading unknown.

      lot.csv:2: test 4294967295, value 0.5: overkill, table says too_high
      Test 4294967295: escapes 0, overkills 1, on a bound 1.
               matched  escapes  overkills  not_compared
      lot.csv        2        0          1             1

      CHANGED: the table overturns the station on 1 reading.

      """,
  }
}

test "--unit lists the units that are escapes or overkills, and each file has its own"
    with scenarios {
  with_tool(:real, () => {
    write_file(
      "a.csv",
      """
        serial,test,value,pf
        B7,100,5,P
        A1,100,5,P
        C3,100,5.2,F
        A1,200,0.5,P
        B7,200,0.1,F
        C3,200,0.5,P
        D4,100,6,F
        D4,100,5,P
        E5,100,5,P

        """,
    )
    write_file("b.csv", "pf,value,test,serial\nP,5,100,A1\nP,0,200,a1\nP,7,400,A1\n")
    expect run_command("--station pf --unit serial limits a.csv b.csv") == CommandResult {
      exit_code: 4,
      stdout: """
                         readings  pass  too_low  too_high  not_a_number  unknown  differ
        a.csv                   9     6        0         3             0        0       0
        b.csv                   3     1        1         0             0        1       0
        boundary probes        43    11        9         7             3       13       0
        Test 400 has no limits: 1 reading unknown.

        a.csv:4: test 100, value 5.2: escape, table says pass
        a.csv:5: test 200, value 0.5: overkill, table says too_high
        a.csv:6: test 200, value 0.1: escape, table says pass
        a.csv:7: test 200, value 0.5: overkill, table says too_high
        b.csv:3: test 200, value 0: overkill, table says too_low
        Test 100: escapes 1, overkills 0, on a bound 0.
        Test 200: escapes 1, overkills 3, on a bound 3.
        a.csv: unit B7: escape
        a.csv: unit A1: overkill
        b.csv: unit a1: overkill
               matched  escapes  overkills  not_compared  units  unit_escapes  unit_overkills
        a.csv        5        2          2             0      5             1               1
        b.csv        1        0          1             1      2             0               1

        CHANGED: the table overturns the station on 5 readings.

        """,
    }
  })
}

test "a reading can overturn the station though its unit doesn't" with scenarios {
  with_tool(:real, () => {
    write_file(
      "lot.csv",
      """
        unit,test,value,result
        "W1, 4",100,4,F
        " W1, 4 ",200,0.5," p "

        """,
    )
    expect run_command("--station result --unit unit limits lot.csv") == CommandResult {
      exit_code: 4,
      stdout: """
                         readings  pass  too_low  too_high  not_a_number  unknown  differ
        lot.csv                 2     0        1         1             0        0       0
        boundary probes        43    11        9         7             3       13       0

        lot.csv:3: test 200, value 0.5: overkill, table says too_high
        Test 200: escapes 0, overkills 1, on a bound 1.
                 matched  escapes  overkills  not_compared  units  unit_escapes  unit_overkills
        lot.csv        1        0          1             0      1             0               0

        CHANGED: the table overturns the station on 1 reading.

        """,
    }
  })
}

test "units that both sides agree on leave the run IDENTICAL" with scenarios {
  with_tool(:real, () => {
    write_file("a.csv", "unit,test,value,result\nA1,400,12,P\n")
    write_file("b.csv", "unit,test,value,result\nA1,100,5,\nA1,300,nan,F\n")
    ran = run_command("--station result --unit unit limits a.csv b.csv")
    (audit, ending) = around_timings(ran)
    expect ran.exit_code == 0 and ending.starts_with("IDENTICAL: ")
    expect audit == """
             matched  escapes  overkills  not_compared  units  unit_escapes  unit_overkills
      a.csv        0        0          0             1      1             0               0
      b.csv        1        0          0             1      1             0               0
      """
  })
}

test "a unit can't add a line to the report, or control the terminal" with scenarios {
  with_tool(:real, () => {
    write_file("c", "unit,test,value,result\n\"A\n\u{1b}1\",100,5,F\n")
    expect run_command("--station result --unit unit limits c").stdout
      .contains("\nc: unit A\u{fffd}\u{fffd}1: escape\n")
  })
}
