// Input that stops a run, and what only looks as if it should. notes.tests has the cases with a #.
import csv
import server/scenarios { run_command, write_file }
import ../main { first_file, limits_file, one_limit, refusal, run_once, with_tool, without_timings }
import ../survey

test "bad input gives exit code 2, and no report at all" with scenarios {
  with_tool(:real, () => {
    write_file("bad", "test,value\n100,5\n100,5V\n")
    write_file("empty", "test,value\n")
    expect run_command("limits a bad")
      == refusal("bad: line 3: expected a value that fits a 64-bit float, or nan or inf")
    expect run_command("limits a empty") == refusal("empty: it has no readings")
    expect run_command("limits a absent") == refusal("absent: no such file or folder")
    expect run_command("a limits") == refusal("a: line 1: the header has no column named low")
    expect run_command("limits").exit_code == 2
  })
}

test "a number or a header that's in doubt is refused at its line" with scenarios {
  expect run_once(:real, "limits.csv lot.csv", "test,value\n100,5\n", "{one_limit}200,>nan,\n")
    == refusal("limits.csv: line 3: expected a low bound such as >=1.5 or >1.5, or a blank")
  expect run_once(:real, "limits.csv lot.csv", "test,value\n100,5\n100,1e999\n100,five\n")
    == refusal("lot.csv: line 3: expected a value that fits a 64-bit float, or nan or inf")
  expect run_once(:real, "limits.csv lot.csv", "test,value,value\n100,5,9\n")
    == refusal("lot.csv: line 1: {csv.ErrorKind.duplicate_column.message()}")
}

test "a unit is refused in a value, even as UTF-8" with scenarios {
  with_tool(:real, () => {
    write_file("limits.csv", one_limit)
    write_file("lot.csv", "test,value,units\n100,5,µA\n100,5µ,A\n")
    expect run_command("limits.csv lot.csv")
      == refusal("lot.csv: line 3: expected a value that fits a 64-bit float, or nan or inf")
  })
}

test "a verdict or a column that can't be read stops the run" with scenarios {
  with_tool(:real, () => {
    write_file("a.csv", "test,value,result\n200,0.5,P\n")
    write_file("b.csv", "test,value,result\n100,5,P\n100,5,PASSED\n")
    expect run_command("--station result limits a.csv b.csv")
      == refusal("b.csv: line 3: expected the station's verdict as P, PASS, F or FAIL, or a blank")
    expect run_command("--station result limits a.csv b")
      == refusal("b: line 1: the header has no column named result")
  })
}

test "a blank unit stops the run, and so does --unit without --station" with scenarios {
  with_tool(:real, () => {
    write_file("lot.csv", "unit,test,value,result\nA1,100,5,P\n ,100,5,P\n")
    expect run_command("--station result --unit unit limits lot.csv")
      == refusal("lot.csv: line 3: expected a unit that isn't blank, in UTF-8")
    expect run_command("--station result --unit serial limits lot.csv")
      == refusal("lot.csv: line 1: the header has no column named serial")

    ran = run_command("--unit unit limits lot.csv")
    expect ran.exit_code == 2 and ran.stdout == "" and ran.stderr.contains("--unit needs --station")
  })
}

test "--unit is refused without --station, though no file has the station's verdicts"
    with scenarios {
  ran = run_once(:real, "--unit unit limits.csv lot.csv", "unit,test,value\nA1,100,5\n")
  expect ran.exit_code == 2 and ran.stdout == "" and ran.stderr.contains("--unit needs --station")
}

// A Windows station writes each of these characters as one byte.
fn in_latin_1(text: Str) -> List<u8> { text.char_list().map(char => u8(Int(char))) }

test "bytes that aren't UTF-8 are ignored in unused columns and their names" with scenarios {
  limits_text = "test,low,high,°\n100,>=4.75,<=5.25,85 °C\n200,>0,<0.5,\"µ,\n°\"\n"
  readings_text = "test,value,units,\"µ\"\n" + "100,5,µA,°\n200,0.5,\"é\",\"µ\nµ\"\n".repeat(10)
  span_size = each(40, survey.usual_span_size)
  with_tool(:faulty_in_spans(span_size), () => {
    write_file("l", limits_text.replace("°", "d").replace("µ", "u"))
    write_file("c", readings_text.replace("°", "d").replace("µ", "u").replace("é", "e"))
    with_letters = without_timings(run_command("--verdicts l c"))

    write_file("l", in_latin_1(limits_text))
    write_file("c", in_latin_1(readings_text))
    expect without_timings(run_command("--verdicts l c")) == with_letters
  })
}

test "a byte that isn't UTF-8 stops the run in a column that's used" with scenarios {
  (name, text) = each(
    ("lot.csv", "test,value,units\n100,5,A\n100,5µ,A\n"),
    ("lot.csv", "test,value,units\n100,5,A\nµ100,5,A\n"),
    ("limits.csv", "test,low,high\n1,,\n100°,,\n"),
    ("limits.csv", "test,low,high\n1,,\n100,\u{a0},\n"),
    ("limits.csv", "test,low,high\n1,,\n100,,\"<85°\"\n"),
  )
  with_tool(:real, () => {
    write_file("limits.csv", one_limit)
    write_file("lot.csv", "test,value\n100,5\n")
    write_file(name, in_latin_1(text))
    ran = run_command("limits.csv lot.csv")
    expect ran.exit_code == 2 and ran.stdout == ""
    expect ran.stderr.starts_with("limitbench: {name}: line 3: ")
  })
}

test "a UTF-16 file is refused" with scenarios {
  (name, text) = each(("limits", limits_file), ("a", first_file))
  is_big_endian = each(false, true)
  bytes = "\u{feff}{text.replace("\n", each("\n", "\r\n"))}".char_list().flat_map(char => {
    unit = u16(Int(char))
    copy (if is_big_endian { unit.be_bytes() } else { unit.le_bytes() })[..]
  })

  with_tool(:real, () => {
    write_file(name, bytes)
    expect run_command("limits a") == refusal("{name}: line 1: the data isn't valid UTF-8")

    // Without its byte-order mark, it's refused for another reason.
    write_file(name, bytes[2..])
    ran = run_command("limits a")
    expect ran.exit_code == 2 and ran.stderr.starts_with("limitbench: {name}: line 1: ")
  })
}
