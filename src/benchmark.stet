// Times the two checkers on readings that are already in memory. Each runs on one core.
import extra/timing
import ./compiled
import ./formats { Recording }
import ./limits { Limit }

// Returns the timings as text. One call of a checker covers all the recordings.
pub fn measure(listed: [Limit], recordings: [Recording]) -> Text {
  table = compiled.compile(listed)
  all_readings =
    timing.inputs_with_size([recordings], " readings", all => all.sum(each => each.batch.size()))
  checking = timing.run((edit bench) => {
    bench.time(
      "naive",
      all_readings,
      all => all.map(each => limits.check_naively(listed, each.batch)),
    )
    bench.time("compiled", all_readings, all => all.map(each => table.check(each.batch)))
  })

  // A station compiles its limits once, so that's timed apart from the checking.
  all_limits = timing.inputs([listed])
  compiling = timing.run(timing.Options { time_per_case: 100ms }, (edit bench) => {
    bench.time("compile", all_limits, all => compiled.compile(all))
  })

  "Time to check all the recorded readings:\n{checking.comparison_text("naive").trim_end()}\n\n"
    + "Time to compile the limits, which is done once:\n{compiling.text().trim_end()}"
}
