// The timings, on a made-up clock.
import server/scenarios { run_command, write_file }
import ../main { with_tool }
import ../survey { SpanSize }

// Returns the naive lookup's and the table's time in ms, for 9,000 readings in files of these
// sizes.
fn timings_of(file_sizes: [Int], unused_width: Size, span_size: SpanSize) -> (F64, F64) {
  row = "100,5,{"x".repeat(unused_width)}\n"
  var timings = ""
  with_tool(:on_ticking_clock(span_size), () => {
    var names = List<Text>(), left = 9000
    while left > 0 {
      size = min(file_sizes[names.size % file_sizes.size], left)
      write_file("f{names.size}", "test,value,unused\n{row.repeat(size)}")
      names.push("f{names.size}")
      left -= size
    }

    timings = run_command("limits {names.join(" ")}").stdout.split_text("\n\n").list()[1]
  })

  times = timings.lines()[2..4].map(line => {
    [_, number, "ms", ..] = line.words().list() else panic("expected a time in ms")
    number.to_float() else panic("expected a number")
  })

  (times[0], times[1])
}

// benchmark.tests tries this on any batches, which is much quicker than reading them from files.
test "neither many files nor wide rows make the timings stand on short calls" with scenarios {
  set_time_limit(120s)

  (file_sizes, unused_width, span_size): (List<Int>, Size, SpanSize) =
    each(([1030, 100], 0, 1 << 20), ([9000], 20, 3000))

  // Both figures are as if no call had fewer than 256 readings, and the table's as if none had
  // more.
  (naive_ms, table_ms) = timings_of(file_sizes, unused_width, span_size)
  expect table_ms == (10.0 * 9000.0 / 256.0).round() and naive_ms <= table_ms
}
