// Recordings seldom land exactly on a bound, so the checkers are also compared on readings that do.
import ./limits { Batch, Limit }

const infinity = F64.infinity()

// Returns readings on each bound and one float to either side of it, the values that floats treat
// specially, and a reading for each neighboring test number, which may have no limits.
pub fn at_boundaries(listed: [Limit]) -> Batch {
  var probes = Batch.new()
  for limit in listed {
    number = limit.test_number
    for bound in [limit.low, limit.high] {
      if bound is :inclusive(at) | :exclusive(at) {
        for value in [at.nextafter(-infinity), at, at.nextafter(infinity)] {
          probes.add(number, value)
        }
      }
    }

    for value in [F64.nan(), -infinity, infinity, -0.0, 0.0] { probes.add(number, value) }
    if number > 0 { probes.add(number - 1, 0.0) }
    if number < u32.max_value() { probes.add(number + 1, 0.0) }
  }

  probes
}
