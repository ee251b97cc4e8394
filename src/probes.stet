// Recordings seldom land exactly on a bound, so the checkers are also compared on readings that do.
import ./checkers { Checkers }
import ./comparison { Findings, differences_found }
import ./limits { Batch, Bound, Limit, TestNumber }

const infinity = F64.infinity()

// There are a dozen probes for each limit, so they're made this many limits at a time.
const limits_at_a_time = 64

spec fn has_probe(probes: Batch, test_number: TestNumber, value: F64) -> Bool {
  any i in 0..probes.size() {
    probes.test_numbers[i] == test_number and identical(probes.values[i], value)
  }
}

spec fn surrounds(probes: Batch, test_number: TestNumber, bound: Bound) -> Bool {
  if bound is :inclusive(at) | :exclusive(at) {
    has_probe(probes, test_number, at.nextafter(-infinity))
      and has_probe(probes, test_number, at)
      and has_probe(probes, test_number, at.nextafter(infinity))
  } else {
    true
  }
}

// True if there are probes on and beside each of the limit's bounds, and one that's not-a-number.
pub spec fn covers(probes: Batch, limit: Limit) -> Bool {
  surrounds(probes, limit.test_number, limit.low)
    and surrounds(probes, limit.test_number, limit.high)
    and has_probe(probes, limit.test_number, F64.nan())
}

// Returns readings on each bound and one float to either side of it, the values that floats treat
// specially, and a reading for each neighboring test number, which may have no limits.
pub fn at_boundaries(listed: [Limit]) -> Batch {
  claim every limit in listed { covers(result, limit) }

  var probes = Batch.new()
  for limit in listed {
    number = limit.test_number
    for bound in [limit.low, limit.high] {
      if bound is :inclusive(at) | :exclusive(at) {
        for value in [at.nextafter(-infinity), at, at.nextafter(infinity)] {
          probes.add(number, value)
        }
      }
    }

    for value in [F64.nan(), -infinity, infinity, -0.0, 0.0] { probes.add(number, value) }
    if number > 0 { probes.add(number - 1, 0.0) }
    if number < u32.max_value() { probes.add(number + 1, 0.0) }
  }

  probes
}

// Runs both checkers on the probes of every limit.
pub fn compare(checkers: Checkers) -> Findings {
  claim result.differences == differences_found()
  claim every limit in checkers.scan.listed {
    any Findings.add(_, probes) returned _ { covers(probes, limit) }
  }

  claim before Findings.add(_, probes, naive, compiled) {
    naive == checkers.scan.check(probes) and compiled == checkers.check_compiled(probes)
  }

  listed = checkers.scan.listed
  var findings = Findings(shows_all: false), done: Size = 0
  while done < listed.size {
    invariant every i in 0..done {
      any Findings.add(_, probes) returned _ { covers(probes, listed[i]) }
    }

    end = min(done + limits_at_a_time, listed.size)
    batch = at_boundaries(listed[done..end])
    (naive, compiled) = checkers.verdicts(batch)
    findings.add(batch, naive, compiled, _ => 0)
    done = end
  }

  findings
}
