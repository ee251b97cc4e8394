# Reviews

## 2027-01-07, at 194e7ee
Four bugs, all in files with notes. The two checkers never differed.

**Tried** on the built tool: 1,600 generated pairs of files against a Python model of the verdicts,
line numbers, escapes, overkills, units and exit code. They had edge numbers, notes, quoting, line
breaks in cells, stray bytes and both line endings, and were read in spans and through pipes. Three
disagreed, each at a note that was taken for a row (question 1). All of 21,000 damaged cells were
refused at the right line. Also tried: links, FIFOs, the same file twice, the report as input, a
full disk for the report, and a file that's cut, replaced or added to during a run. For size: 20,000
files, 70,000 columns, 5 million units, a note of 200 MB and a cell of 100 MB.

Unless a case gives its own, the limits file is `test,low,high` and `100,>=4.75,<=5.25`.

### Bugs
**1. Two notes with unmatched quotes can hide the readings between them, and the run succeeds.**
With `--station result`:

    unit,test,value,result,comment
    # redo U0,100,5,P,"bad probe
    U1,100,9,P,
    U2,100,5,F,
    # wafers are 8"
    U3,100,5,P,

- Right: three readings, with an overkill on line 3 and an escape on line 4, so CHANGED and exit
  code 4, as without the notes. README.md lets a note hold unmatched quotes, neither line is a row
  by itself, and rules 7, 11 and 13 forbid losing a reading.
- Got: two passes, on lines 2 and 6, and IDENTICAL with exit code 0. Nothing mentions U1 or U2.

**2. A note below a header that begins with `#` can replace that header.** With `--verdicts`:

    #,test,value
    # old layout: n,value,test
    1,100,5
    2,5,100
    3,100,9

- Right: `pass`, `unknown` and `too_high`. README.md says that `#,test,value` is a header, and a
  note never changes a verdict (rule 13). NOTES.md's "unless a later line names them too" describes
  what happens, but it breaks that rule.
- Got: the columns are swapped with no warning, giving `unknown`, `pass` and `unknown`, and exit
  code 0.
- With `--station result`, the lines `#,test,value,result`, `# Columns: index, test, value, verdict`
  and `1,100,5,P` should succeed. They get "line 2: the header has no column named result".

**3. Notes above the header can get a good file refused.** This limits file keeps its old table:

    #name,test,low,high
    #vdd,100,>=4.5,<=5.5
    name,test,low,high
    vdd,100,>=4.75,<=5.25

- Right: one limit, from line 4. A note may stand above the header and hold anything, and the
  ticket's aim is that files needn't be cleaned first.
- Got: exit code 2 and "line 3: expected a test number from 0 to 4294967295", which blames the real
  header.
- It also happens where the first column isn't free text, so no row could begin with `#`. The lines
  `# Columns: serial, test, value`, `# Lot 4711, 2, 8`, `test,value` and `100,5.1` should give one
  pass. They get "line 3: a row has a different number of cells than the header".

**4. A blank line before a header with a byte order mark gets the file refused** (minor). That's
what comes of putting a note and a blank line on top of a file from Excel:

    printf '# n\n\n\xef\xbb\xbftest,value\n100,5\n'

- Right: one pass, as it gives without the blank line. NOTES.md says that empty lines are ignored.
- Got: exit code 2 and "line 3: the header has no column named test". It's refused without the note
  too.

### For the owner to decide
README.md or NOTES.md names each of the first four gaps. Each was tried, and can hurt a user.

1. **Should a `#` line that looks like a row be a note?** The ticket says so, but it's read as a row
   if the first column is free text. This is NOTES.md's open question.
   - A limit that's commented out stays in force. With only `#vdd,100,>=0,<=10` under
     `name,test,low,high`, a reading of 9 passes and the exit code is 0. It should be unknown.
   - An ordinary note becomes a reading. Under `unit,test,value`, `# Lot 4711, 2, 8` is counted as
     a reading of test 2.
   - With `--station result`, `# retest,100,5.1,see log` under `unit,test,value,result` stops the
     run.
2. **May a damaged row be skipped if its serial begins with `#`?** Under `unit,test,value,result`,
   take `#1,100,5,P`, `#2,100,,F`, `#3,100,5,3,F` and a last line cut short at `#4,100,9`. With
   `--station result` that's one reading, IDENTICAL and exit code 0. Rule 7 says that such rows stop
   the run, and README.md doesn't warn of it. So today a `#` is neither sure to comment a row out
   nor safe in a serial.
3. **Should a note that ends in a lone CR be refused?** It takes the next row with it. In
   `test,value,result\n100,5,P\n# paused\r100,9,P\n` the overkill is lost, and the exit code is 0.
   A lone CR that ends a row is refused.
4. **Should a last line with no ending get a warning?** If `100,5,F` is cut to `100,5,` the escape
   is counted as not compared, and the exit code is 0 if another reading matched.
5. **How many limits should it handle?** With just one reading, 300,000 limits took 15 s, and a
   million took 4 min 45 s. It isn't listed as a bug, since 100,000 took only a few seconds.
