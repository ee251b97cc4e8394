// Notes in both kinds of file, and the rows and headers that only look like them.
import csv
import server/scenarios { CommandResult, run_command, write_file }
import ../main { one_limit, refusal, run_once, second_file, with_tool, without_timings }

const noted_limits = """
  # Limits for board 7
  test,low,high
  100,>=4.75,<=5.25
  # Leakage: never zero
  200,>0,<0.5
  300,,<=85
  400,,
  #end
  """

test "notes are ignored in the limits and the readings together" with scenarios {
  with_tool(:real, () => {
    write_file("limits.csv", noted_limits)
    write_file(
      "lot.csv",
      "# Lot 4711\n# Fixture 2\ntest,value,result\n100,5.25,P\n#paused\n200,0.5,P\n100,5.2,F\n# done\n",
    )
    expect run_command("--station result limits.csv lot.csv") == CommandResult {
      exit_code: 4,
      stdout: """
                         readings  pass  too_low  too_high  not_a_number  unknown  differ
        lot.csv                 3     2        0         1             0        0       0
        boundary probes        43    11        9         7             3       13       0

        lot.csv:6: test 200, value 0.5: overkill, table says too_high
        lot.csv:7: test 100, value 5.2: escape, table says pass
        Test 100: escapes 1, overkills 0, on a bound 0.
        Test 200: escapes 0, overkills 1, on a bound 1.
                 matched  escapes  overkills  not_compared
        lot.csv        1        1          1             0

        CHANGED: the table overturns the station on 2 readings.

        """,
    }

    write_file(
      "lot.csv",
      "# Lot 4711, fixture 2, 8\" wafers\ntest,value\n100,5.1\n#paused\n100,5.2\n",
    )
    with_notes = without_timings(run_command("limits.csv lot.csv"))
    write_file("lot.csv", "test,value\n100,5.1\n100,5.2\n")
    expect with_notes.exit_code == 0
      and with_notes == without_timings(run_command("limits lot.csv"))
  })
}

test "notes are ignored with units, CR LF and a byte order mark, and count as lines"
    with scenarios {
  with_tool(:real, () => {
    write_file(
      "a.csv",
      "\u{feff}# Lot 4711\r\ntest,value,result,unit\r\n100,5.2,F,A1\r\n#\r\n\r\n100,5,P,B2\r\n"
        + "# lid open, 40 s\r\n200,0.5,P,A1\r\n300,90,P,B2\r\n# no line ending",
    )
    write_file("b.csv", "test,value,result,unit\n# first row follows\n300,85,P,A1\n")
    expect run_command("--station result --unit unit limits a.csv b.csv") == CommandResult {
      exit_code: 4,
      stdout: """
                         readings  pass  too_low  too_high  not_a_number  unknown  differ
        a.csv                   4     2        0         2             0        0       0
        b.csv                   1     1        0         0             0        0       0
        boundary probes        43    11        9         7             3       13       0

        a.csv:3: test 100, value 5.2: escape, table says pass
        a.csv:8: test 200, value 0.5: overkill, table says too_high
        a.csv:9: test 300, value 90: overkill, table says too_high
        Test 100: escapes 1, overkills 0, on a bound 0.
        Test 200: escapes 0, overkills 1, on a bound 1.
        Test 300: escapes 0, overkills 1, on a bound 0.
        a.csv: unit B2: overkill
               matched  escapes  overkills  not_compared  units  unit_escapes  unit_overkills
        a.csv        1        1          2             0      2             0               1
        b.csv        1        0          0             0      1             0               0

        CHANGED: the table overturns the station on 3 readings.

        """,
    }
  })
}

test "quotes in notes don't hide the rows between them" with scenarios {
  with_tool(:real, () => {
    write_file(
      "lot.csv",
      """
        # 8" wafers
        test,value,result
        # probe card,"A
        100,4.7,F
        300,nan,P
        # card A" changed
        200,0.25,P

        """,
    )
    expect run_command("--verdicts --station result limits lot.csv") == CommandResult {
      exit_code: 4,
      stdout: """
        lot.csv:4: test 100, value 4.7: too_low
        lot.csv:5: test 300, value NaN: not_a_number
        lot.csv:7: test 200, value 0.25: pass
                         readings  pass  too_low  too_high  not_a_number  unknown  differ
        lot.csv                 3     1        1         0             1        0       0
        boundary probes        43    11        9         7             3       13       0

        lot.csv:5: test 300, value NaN: overkill, table says not_a_number
        Test 300: escapes 0, overkills 1, on a bound 0.
                 matched  escapes  overkills  not_compared
        lot.csv        2        0          1             0

        CHANGED: the table overturns the station on 1 reading.

        """,
    }
  })
}

test "a row that's commented out can't open a quote that hides the next" with scenarios {
  lot = """
    unit,test,value,result,comment
    # redo U0,100,5,P,"bad probe
    U1,100,9,P,
    U2,100,5,F,
    # wafers are 8"
    U3,100,5,P,

    """
  ran = run_once(:real, "--station result limits.csv lot.csv", lot)
  expect ran == CommandResult {
    exit_code: 4,
    stdout: """
                       readings  pass  too_low  too_high  not_a_number  unknown  differ
      lot.csv                 3     2        0         1             0        0       0
      boundary probes        13     4        4         2             1        2       0

      lot.csv:3: test 100, value 9: overkill, table says too_high
      lot.csv:4: test 100, value 5: escape, table says pass
      Test 100: escapes 1, overkills 1, on a bound 0.
               matched  escapes  overkills  not_compared
      lot.csv        1        1          1             0

      CHANGED: the table overturns the station on 2 readings.

      """,
  }
}

test "a note that names the columns doesn't replace a header that begins with #" with scenarios {
  expect run_once(
    :real,
    "--verdicts limits.csv lot.csv",
    "#,test,value\n# old layout: n,value,test\n1,100,9\n",
  ).stdout.starts_with("lot.csv:3: test 100, value 9: too_high\n")

  lot = """
    #Lot,4711
    # Columns: index, test, value, verdict
    #,test,value,result
    # old layout: n,value,test,result
    1,100,9,P
    2,100,5,P

    """
  ran = run_once(:real, "--verdicts --station result limits.csv lot.csv", lot)
  expect ran == CommandResult {
    exit_code: 4,
    stdout: """
      lot.csv:5: test 100, value 9: too_high
      lot.csv:6: test 100, value 5: pass
                       readings  pass  too_low  too_high  not_a_number  unknown  differ
      lot.csv                 2     1        0         1             0        0       0
      boundary probes        13     4        4         2             1        2       0

      lot.csv:5: test 100, value 9: overkill, table says too_high
      Test 100: escapes 0, overkills 1, on a bound 0.
               matched  escapes  overkills  not_compared
      lot.csv        1        0          1             0

      CHANGED: the table overturns the station on 1 reading.

      """,
  }
}

test "a space or a tab after its # comments a reading out, unless it's quoted" with scenarios {
  lot = "unit,test,value,result\n# Lot 4711, 2, 8, ok\n#12,100,9,P\n#paused\n#\tA1,100,9,P\n"
    + "\"# 13\",100,5,F\nB2,200,1,P\n"
  limits_text = "{one_limit}#200,>0,<0.5\n"
  ran = run_once(
    :real,
    "--verdicts --station result --unit unit limits.csv lot.csv",
    lot,
    limits_text,
  )
  expect ran == CommandResult {
    exit_code: 4,
    stdout: """
      lot.csv:3: test 100, value 9: too_high
      lot.csv:6: test 100, value 5: pass
      lot.csv:7: test 200, value 1: unknown
                       readings  pass  too_low  too_high  not_a_number  unknown  differ
      lot.csv                 3     1        0         1             0        1       0
      boundary probes        13     4        4         2             1        2       0
      Test 200 has no limits: 1 reading unknown.

      lot.csv:3: test 100, value 9: overkill, table says too_high
      lot.csv:6: test 100, value 5: escape, table says pass
      Test 100: escapes 1, overkills 1, on a bound 0.
      lot.csv: unit #12: overkill
      lot.csv: unit # 13: escape
               matched  escapes  overkills  not_compared  units  unit_escapes  unit_overkills
      lot.csv        0        1          1             1      3             1               1

      CHANGED: the table overturns the station on 2 readings.

      """,
  }
}

test "a limit or a whole table of them can be commented out" with scenarios {
  limits_text = """
    # name,test,low,high
    # vdd,100,>=4.5,<=5.5
    name,test,low,high
    vdd,100,>=4.75,<=5.25
    # leakage,200,>0,<0.5
    #3 heat,300,,<=85

    """
  lot = "test,value,result\n100,5.4,P\n200,0.25,P\n300,85,P\n"
  ran = run_once(:real, "--verdicts --station result limits.csv lot.csv", lot, limits_text)
  expect ran == CommandResult {
    exit_code: 4,
    stdout: """
      lot.csv:2: test 100, value 5.4: too_high
      lot.csv:3: test 200, value 0.25: unknown
      lot.csv:4: test 300, value 85: pass
                       readings  pass  too_low  too_high  not_a_number  unknown  differ
      lot.csv                 3     1        0         1             0        1       0
      boundary probes        23     9        4         4             2        4       0
      Test 200 has no limits: 1 reading unknown.

      lot.csv:2: test 100, value 5.4: overkill, table says too_high
      Test 100: escapes 0, overkills 1, on a bound 0.
               matched  escapes  overkills  not_compared
      lot.csv        1        0          1             1

      CHANGED: the table overturns the station on 1 reading.

      """,
  }
}

test "a quoted cell may hide a note and a row, and units go by their exact text" with scenarios {
  limits_text = "test,low,high\n100,>=4.75,<=5.25\n"
  lot =
    "unit,x,test,value,result,x\n7,\"lid open\n# 40 s\n7,,100,9,P,\",100,5,F,\n  \n07,,100,9,P,\n"
  ran = run_once(
    :real,
    "--verdicts --station result --unit unit limits.csv lot.csv",
    lot,
    limits_text,
  )
  expect ran == CommandResult {
    exit_code: 4,
    stdout: """
      lot.csv:2: test 100, value 5: pass
      lot.csv:6: test 100, value 9: too_high
                       readings  pass  too_low  too_high  not_a_number  unknown  differ
      lot.csv                 2     1        0         1             0        0       0
      boundary probes        13     4        4         2             1        2       0

      lot.csv:2: test 100, value 5: escape, table says pass
      lot.csv:6: test 100, value 9: overkill, table says too_high
      Test 100: escapes 1, overkills 1, on a bound 0.
      lot.csv: unit 7: escape
      lot.csv: unit 07: overkill
               matched  escapes  overkills  not_compared  units  unit_escapes  unit_overkills
      lot.csv        0        1          1             0      2             1               1

      CHANGED: the table overturns the station on 2 readings.

      """,
  }
}

// Its notes look like a header, like rows and like the start of a quoted cell. Its header and some
// of its rows look like notes.
const noted_file = "# columns: id,test,value\n# card,\"A\n#,\"a,b\",test,value\n#b\"\n# card,\"B\n"
  + "#1,x,100,5\n#2,\"\n# inside\n\",200,0.5\n# 8\" wafers,x,100,4\n\"\n#3\",x,100,4\n# 4,x\n100,4"
  + ",300,nan\n# card,\"C\n5,x,999,1\n#6,x,400,2\n#end"

test "notes are told from rows that begin with #, wherever a file is cut into spans"
    with scenarios {
  set_time_limit(120s)

  ran = run_once(
    :faulty_in_spans(each(1, 2, 3, 5, 8, 13, 30, 100, 1 << 20)),
    "--verdicts limits lot.csv",
    noted_file,
  )
  expect ran.stdout.lines().filter(line => line.starts_with("lot.csv:")) == [
    "lot.csv:6: test 100, value 5: pass",
    "lot.csv:7: test 200, value 0.5: DIFFERS, naive says too_high, compiled says pass",
    "lot.csv:11: test 100, value 4: too_low",
    "lot.csv:14: test 300, value NaN: not_a_number",
    "lot.csv:16: test 999, value 1: unknown",
    "lot.csv:17: test 400, value 2: unknown",
  ]
}

test "a reading file with notes is refused for the same reasons, at an editor's line"
    with scenarios {
  (text, message) = each(
    ("# Lot 4711\ntest,value\n# aborted\n", "it has no readings"),
    (
      "# Lot 4711\ntest,value\n100,5\n#paused\n100,5 # retest\n",
      "line 5: expected a value that fits a 64-bit float, or nan or inf",
    ),
    (
      "# Lot 4711\n# Fixture 2\ntest,volts\n100,5\n",
      "line 3: the header has no column named value",
    ),
    ("# Lot 4711\ntest,value\n#\n100,\"5\n# paused\n", "line 4: a quote isn't closed"),
    ("# Lot 4711\n# aborted\n", "line 1: the header has no column named test"),
  )
  expect run_once(:faulty_in_spans(each(7, 1 << 20)), "limits lot.csv", text)
    == refusal("lot.csv: {message}")
}

test "a limits file with notes is refused at an editor's line" with scenarios {
  (text, message) = each(
    (
      "test,low,high\n100,>=4.75,<=5.25\n# tightened\n100,>=4.8,<=5.2\n",
      "line 5: this test is already listed on line 3",
    ),
    ("#\ntest,low\n", "line 3: the header has no column named high"),
    ("test,low,high\n#\n100,,\"\n#\n", "line 4: a quote isn't closed"),
    ("test,low,high\n#\n100,,\"\" # wide\n", "line 4: {csv.ErrorKind.text_after_quote.message()}"),
  )
  with_tool(:real, () => {
    write_file("limits.csv", "# Board 7\n{text}")
    expect run_command("limits.csv b") == refusal("limits.csv: {message}")
  })
}

const hint = "(a note needs a space after its #)"

test "a damaged row stops the run, though it begins with #" with scenarios {
  bad_value = "expected a value that fits a 64-bit float, or nan or inf"
  wrong_width = "a row has a different number of cells than the header"
  (lot, message) = each(
    ("unit,test,value,result\n#1,100,5,P\n#2,100,,F\n", "line 3: {bad_value}"),
    ("unit,test,value,result\n#1,100,5,P\n#4,100,9", "line 3: {wrong_width}"),
    ("unit,test,value,result\n#1,100,5,P\n#paused,40s\n", "line 3: {wrong_width}"),
    ("value,test,result\n5,100,P\n#paused\n#N/A,100,F\n", "line 4: {bad_value}"),
  )
  expect run_once(:real, "--station result limits.csv lot.csv", lot)
    == refusal("lot.csv: {message} {hint}")
}

test "a damaged limit stops the run, though it begins with #" with scenarios {
  limits_text = "name,test,low,high\n#1 rail,100,6,\nleakage,200,>0,\n"
  expect run_once(:real, "limits.csv lot.csv", "test,value\n100,5\n200,1\n", limits_text)
    == refusal("limits.csv: line 2: expected a low bound such as >=1.5 or >1.5, or a blank {hint}")
}

test "a note with a comma and no space is refused among serials that begin with #" with scenarios {
  expect run_once(:real, "limits.csv lot.csv", "serial,test,value\n#12,100,5\n#paused,40s\n")
    == refusal("lot.csv: line 3: a row has a different number of cells than the header {hint}")
}

test "the hint about notes goes by the line on which the refused row begins" with scenarios {
  header = "u,test,low,high,value"
  bad_test = "expected a test number from 0 to 4294967295"
  (text, message) = each(
    ("{header}\n\u{feff}#1,x,,,5", "line 2: {bad_test} {hint}"),
    ("{header}\n#1,\"\nx\",,,5\n", "line 2: {bad_test} {hint}"),
    ("{header}\n#1,\"1\n2,2,,,5\n", "line 2: a quote isn't closed {hint}"),
    ("#{header},test\n", "line 1: {csv.ErrorKind.duplicate_column.message()} {hint}"),
    ("{header}\n\"\n#1\",x,,,5\n", "line 2: {bad_test}"),
    ("{header}\n\"#1\",x,,,5\n", "line 2: {bad_test}"),
    ("#{header}\n#1,\"1\",,,5\n2,x,,,5\n", "line 3: {bad_test}"),
  )
  expect run_once(:faulty_in_spans(each(7, 1 << 20)), "limits lot.csv", text)
    == refusal("lot.csv: {message}")
  expect run_once(:real, "limits.csv lot.csv", second_file, text)
    == refusal("limits.csv: {message}")
}

test "a note that ends in a lone CR is refused, and doesn't take the next row" with scenarios {
  expect run_once(
    :real,
    "--station result limits.csv lot.csv",
    "test,value,result\n100,5,P\n# paused\r100,9,P\n",
  ) == refusal("lot.csv: line 3: a CR isn't followed by an LF")
}

test "a note with a lone CR anywhere in it is refused, with no hint about notes" with scenarios {
  text = "u,test,low,high,value\n#1,\"1\",,,5\n" + each("#a\rb\r\n", "# a\r\r\n", "#\r")
  message = "line 3: a CR isn't followed by an LF"
  expect run_once(:faulty_in_spans(each(7, 1 << 20)), "limits lot.csv", text)
    == refusal("lot.csv: {message}")
  expect run_once(:real, "limits.csv lot.csv", second_file, text)
    == refusal("limits.csv: {message}")
}
