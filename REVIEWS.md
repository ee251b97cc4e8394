# Reviews

## 2027-01-07, at 194e7ee
Four bugs, all in files with notes. The two checkers never differed.

**Tried** on the built tool: 1,600 generated pairs of files against a Python model of the verdicts,
line numbers, escapes, overkills, units and exit code. They had edge numbers, notes, quoting, line
breaks in cells, stray bytes and both line endings, and were read in spans and through pipes. Three
disagreed, each at a note that was taken for a row (question 1). All of 21,000 damaged cells were
refused at the right line. Also tried: links, FIFOs, the same file twice, the report as input, a
full disk for the report, and a file that's cut, replaced or added to during a run. For size: 20,000
files, 70,000 columns, 5 million units, a note of 200 MB and a cell of 100 MB.

Unless a case gives its own, the limits file is `test,low,high` and `100,>=4.75,<=5.25`.

### Bugs
**1. Two notes with unmatched quotes can hide the readings between them, and the run succeeds.**
With `--station result`:

    unit,test,value,result,comment
    # redo U0,100,5,P,"bad probe
    U1,100,9,P,
    U2,100,5,F,
    # wafers are 8"
    U3,100,5,P,

- Right: three readings, with an overkill on line 3 and an escape on line 4, so CHANGED and exit
  code 4, as without the notes. README.md lets a note hold unmatched quotes, neither line is a row
  by itself, and rules 7, 11 and 13 forbid losing a reading.
- Got: two passes, on lines 2 and 6, and IDENTICAL with exit code 0. Nothing mentions U1 or U2.

**2. A note below a header that begins with `#` can replace that header.** With `--verdicts`:

    #,test,value
    # old layout: n,value,test
    1,100,5
    2,5,100
    3,100,9

- Right: `pass`, `unknown` and `too_high`. README.md says that `#,test,value` is a header, and a
  note never changes a verdict (rule 13). NOTES.md's "unless a later line names them too" describes
  what happens, but it breaks that rule.
- Got: the columns are swapped with no warning, giving `unknown`, `pass` and `unknown`, and exit
  code 0.
- With `--station result`, the lines `#,test,value,result`, `# Columns: index, test, value, verdict`
  and `1,100,5,P` should succeed. They get "line 2: the header has no column named result".

**3. Notes above the header can get a good file refused.** This limits file keeps its old table:

    #name,test,low,high
    #vdd,100,>=4.5,<=5.5
    name,test,low,high
    vdd,100,>=4.75,<=5.25

- Right: one limit, from line 4. A note may stand above the header and hold anything, and the
  ticket's aim is that files needn't be cleaned first.
- Got: exit code 2 and "line 3: expected a test number from 0 to 4294967295", which blames the real
  header.
- It also happens where the first column isn't free text, so no row could begin with `#`. The lines
  `# Columns: serial, test, value`, `# Lot 4711, 2, 8`, `test,value` and `100,5.1` should give one
  pass. They get "line 3: a row has a different number of cells than the header".

**4. A blank line before a header with a byte order mark gets the file refused** (minor). That's
what comes of putting a note and a blank line on top of a file from Excel:

    printf '# n\n\n\xef\xbb\xbftest,value\n100,5\n'

- Right: one pass, as it gives without the blank line. NOTES.md says that empty lines are ignored.
- Got: exit code 2 and "line 3: the header has no column named test". It's refused without the note
  too.

### For the owner to decide
README.md or NOTES.md names each of the first four gaps. Each was tried, and can hurt a user.

1. **Should a `#` line that looks like a row be a note?** The ticket says so, but it's read as a row
   if the first column is free text. This is NOTES.md's open question.
   - A limit that's commented out stays in force. With only `#vdd,100,>=0,<=10` under
     `name,test,low,high`, a reading of 9 passes and the exit code is 0. It should be unknown.
   - An ordinary note becomes a reading. Under `unit,test,value`, `# Lot 4711, 2, 8` is counted as
     a reading of test 2.
   - With `--station result`, `# retest,100,5.1,see log` under `unit,test,value,result` stops the
     run.
2. **May a damaged row be skipped if its serial begins with `#`?** Under `unit,test,value,result`,
   take `#1,100,5,P`, `#2,100,,F`, `#3,100,5,3,F` and a last line cut short at `#4,100,9`. With
   `--station result` that's one reading, IDENTICAL and exit code 0. Rule 7 says that such rows stop
   the run, and README.md doesn't warn of it. So today a `#` is neither sure to comment a row out
   nor safe in a serial.
3. **Should a note that ends in a lone CR be refused?** It takes the next row with it. In
   `test,value,result\n100,5,P\n# paused\r100,9,P\n` the overkill is lost, and the exit code is 0.
   A lone CR that ends a row is refused.
4. **Should a last line with no ending get a warning?** If `100,5,F` is cut to `100,5,` the escape
   is counted as not compared, and the exit code is 0 if another reading matched.
5. **How many limits should it handle?** With just one reading, 300,000 limits took 15 s, and a
   million took 4 min 45 s. It isn't listed as a bug, since 100,000 took only a few seconds.

## 2027-01-07, at 13c5620
Two more bugs: one in the timings, and one in the run's speed. No new way was found to get a wrong
verdict, count, line number or exit code from a well-formed file. The code hasn't changed since the
review above, so its bugs and questions stand.

**Tried** on the built tool, where that review didn't look:
- The timings, on the same readings laid out in different ways, and the run's time and memory on
  about thirty shapes of large file.
- 840 generated runs (4 million readings) against a Python model, with and without `--station` and
  `--unit`, on one to four cores. They had up to 2,049 columns, mixed line endings, sizes at the
  edges of buffers and spans, and test numbers and bounds at their extremes. Forty ran under
  valgrind, which has no AVX-512. None disagreed.
- A file of 4.75 GB and 250 million rows, in spans and through a pipe.
- Odd command lines and file names, about sixty spellings of values and bounds, NULs, UTF-16, and
  files that were joined by `cat`.

### Bugs
**5. The table's reported time can be eight times too long, depending on how the readings are
divided into files.** Here are 20 units of 1,030 tests, in one file and in a file each:

    (echo test,low,high; seq -f '%g,>=4.75,<=5.25' 1030) > limits.csv
    for u in $(seq 20); do (echo test,value; seq -f '%g,5.0123' 1030) > u$u.csv; done
    (echo test,value; tail -qn +2 u*.csv) > all.csv
    STET_CORES=1 limitbench limits.csv all.csv
    STET_CORES=1 limitbench limits.csv u*.csv

- Right: about the same figures twice. They're the same 20,600 readings in the same order, the
  report calls its figure the "Time to check all the recorded readings", and README.md says that
  reading the files isn't timed. Twenty files of 1,000 tests do give the figures of one file.
- Got, as medians of 15 runs:

  | Files | Naive | Table | The table's spread | Speed-up |
  |-|-|-|-|-|
  | all.csv | 8.3 ms | 64 us | 6% | about 120x |
  | u*.csv | 13.9 ms | 595 us | 184% | 48x to 98x |

- It isn't noise: the table took 50 to 96 us in every run of the first, and 492 to 647 us in every
  run of the second. The spread is the only hint. It happens on four cores too.
- 48 such files are timed as wrongly (1.12 ms), and 100 rightly (0.30 ms). So twice the readings
  are said to take a quarter of the time. Units of 1,100 tests show it too.
- With 10 limits and 20 files of 1,030 readings, "3.40x faster" often becomes "not clear".
- One file is enough if its rows are about 250 bytes long. With an unused column of 238 letters
  added to all.csv, the table took 723 us.

**6. A note before each unit makes a run ten times slower, if the serials begin with `#`** (minor,
since it's still seconds). With the limits above:

    awk 'BEGIN { print "unit,test,value,result"
      for (u = 0; u < 1e6; u++) { print "# next unit, lot 4711, fixture 2, site 1"
        for (t = 1; t <= 10; t++) print "#" u "," t ",5.0123,P" } }' > big.csv

- Right: about 0.18 s on four cores, as with `U` for the serials' `#`. Without the notes, both take
  0.13 s. README.md allows such serials, says that a note before every ten readings "adds up to a
  third", and names just one exception, which has a quote. The ticket asks that a note before each
  unit shouldn't make a large run noticeably slower.
- Got: 1.3 to 1.6 s, with the right counts. With the note `# next unit` it's four times slower.
- Notes that each follow a byte order mark make it three times slower, with ordinary serials.

### For the owner to decide
6. **Should a file for each unit change what the timings say?** With 10 limits and files of 10
   readings, 819 files give about "3x faster", and 820 give "1.1x faster" or "not clear". The 8,200
   readings in one file give 3x again. README.md says that the method changes after 8,192 readings,
   but not that small files then hide the gain. It isn't listed as a bug, since a station may check
   one unit at a time too.
7. **Should a limits file that's cut short be noticed?** This is question 4 for the other file. If
   its last line is cut to `100,>=4.75,` the high bound is missing, so a reading of 9 passes, and the
   exit code is 0.
8. **Should a second header that begins with `#` be refused?** Any other second header is. Joining
   two logs can give `#,test,value`, `1,100,5`, `#,value,test` and `1,5,100`. The third line is
   taken for a note, so the last is read as test 5 with the value 100, and the exit code is 0.
9. **Should a character that can't be seen make a different unit?** NOTES.md says that units go by
   their exact text. If a retest's row begins with a byte order mark, or its unit ends in a no-break
   space, the report seems to list unit A twice, as an overkill and as an escape, though both sides
   reject it. The exit code isn't affected.
