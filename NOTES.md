# Notes

## Rules that must always hold
1. The compiled table and the naive lookup give the same verdict for every reading.
2. A not-a-number reading never passes.
3. A missing bound never rejects a reading.
4. A reading equal to an exclusive bound always fails.
5. A reading for a test with no limits is reported as unknown, never as a pass.
6. No reading or limit is skipped or guessed at: every line that isn't blank, or a note by
   README.md's rule, is read or stops the run. Later lines never change what a line is.
7. However large a file is, every reading is in the tally and every difference is listed. With
   `--station`, every recorded reading is also counted as exactly one of matched, an escape, an
   overkill or not compared, and every escape and overkill is listed.
8. The exit code is 0 only if the checkers differed nowhere and some recorded reading had limits.
   With `--station`, some reading also has to match, and none may be an escape or an overkill.
9. A unit's outcome never depends on the order of its rows, or on how far apart they lie in the file.
10. However large a file is, neither a note nor what an unused column holds ever changes a verdict, a
    count or which line is the header. That's so long as the column is well-formed CSV, and isn't a
    first cell that makes its line a note.
11. Every line number that's printed is the one that an editor shows, so a note counts, and so does a
    line break in a quoted cell.
12. Neither the width of the rows nor a division into files of hundreds of readings or more changes
    the reported times beyond noise.

## Other rules
- Numbers are rounded to the nearest 64-bit float before they're compared, so a reading that differs
  from a bound only after about 16 digits equals it. Zero and minus zero are equal, but the report
  keeps the sign.
- A number too large for a float, such as `1e999`, is refused, and so is a blank value.
- Not-a-number for a test with no limits is `unknown`.
- An infinite reading is an ordinary number, which a missing bound lets through. A bound may be
  infinite, so `<inf` rejects it. A bound of `nan` is refused.
- Bounds that cross are accepted and pass nothing. A reading that breaks both is `too_low`.
- A limits file that lists a test twice is refused. So is a reading file with no readings.
- Lines that are empty or all spaces are ignored, and so are spaces around a cell, quoted or not.
- A line names a column if one of its cells is that name, quoted or not. So `#test,value` is a note
  above the header, and `#8" wafers,test,value` is a header, which is refused for its quote.
- A refused header that begins with `#` gets the reminder about notes, as a row does.
- A note may follow a byte order mark on any line, but not a space.
- A header has to name each column that's used just once, including those that `--station` and
  `--unit` name, and a byte that isn't UTF-8 in one of their cells stops the run. Other columns may
  share a name.
- If several lines or files are bad, the first is the one reported.
- The station is compared with the compiled table's verdicts, even where the naive lookup's differ.
  Boundary probes aren't compared with it.
- Units are told apart by their exact text, less the spaces around it, so `A1` isn't `a1` and `7`
  isn't `07`. A control character in a unit is printed as U+FFFD, as one in a file's name is.
