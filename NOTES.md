# Notes

## Open questions
- **Does a test that is listed with both bounds missing have "no limits"?** The spec says that a
  missing bound never rejects, and that a test with no limits never passes. Reporting its readings
  as unknown satisfies both, so that is what happens.
- **How did the old checker find a test's limits?** The naive lookup here scans the limits in file
  order for each reading, in vector code, and the table is about 6 times as fast for 2,200 tests.
  If the real one compared one limit at a time, the true speed-up is about 125. If it used a hash
  table, the speed-up reported is too generous.
- **What do the stations' files look like?** The spec gives no format. They are taken to be CSV,
  with tests identified by 32-bit numbers, as in STDF. They have to be UTF-8, so a `µ` in
  Windows-1252 stops the run, even in a column that isn't used. Such bytes could be let through
  there.
- **Should a run in which no test has limits succeed?** A limits file with only a header, or one for
  another product, makes every reading unknown. The run says so, and then ends with IDENTICAL and
  exit code 0. It could be refused, as a file with no readings is.
- **Is the tool run on files that are still being written?** A last line needs no line ending, so
  `100,5.26` that has only been written as far as `100,5.2` is read as 5.2. Requiring the ending
  would catch that, but refuse some finished files. A file that's overwritten in place during a run
  isn't noticed either, unless it's found to be shorter.

## Rules that must always hold
1. The compiled table and the naive lookup give the same verdict for every reading.
2. A not-a-number reading never passes.
3. A missing bound never rejects a reading.
4. A reading equal to an exclusive bound always fails.
5. A reading for a test with no limits is reported as unknown, never as a pass.
6. Every reading where the verdicts differ is reported, and then the run doesn't succeed.
7. No reading or limit is skipped or guessed at: a line that can't be read stops the run.

## Other rules
- Numbers are rounded to the nearest 64-bit float before they're compared, so a reading that differs
  from a bound only after about 16 digits equals it. Zero and minus zero are equal, but the report
  keeps the sign.
- A number too large for a float, such as `1e999`, is refused, and so is a blank value.
- Not-a-number for a test with no limits is `unknown`.
- An infinite reading is an ordinary number, which a missing bound lets through. A bound may be
  infinite, so `<inf` rejects it. A bound of `nan` is refused.
- Bounds that cross are accepted and pass nothing. A reading that breaks both is `too_low`.
- A limits file that lists a test twice is refused. So is a reading file with no readings.
- Lines that are empty or all spaces are ignored, and so are spaces around a cell, quoted or not.
- A header that repeats a column that's used is refused. Other columns may share a name.
- All the files are read before anything is printed, so bad input never gives part of a report.
- If several lines or files are bad, the first is the one reported.
- What's added to a file after it has been opened is left out. A file that shrinks while it's being
  read stops the run. Both hold for the limits too, and at any size.
- The tally counts the naive lookup's verdicts. A difference on a boundary probe fails the run just
  as one on a recorded reading does, but probes aren't timed.
- Timings never affect the exit code.
