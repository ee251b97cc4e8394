// The vector scan, which is a quick way to get the naive lookup's verdicts. The naive lookup
// (`limits.check_naively`) is too slow to run on millions of readings, so the tool runs this in its
// place, and it's proved to give the same verdicts. No station runs it, so it's never timed.
//
// It searches the limits from the top for each reading, with no sorting, no index and nothing
// remembered from the reading before, but it compares many limits with one instruction.
import masks
import cpu/simd512
import ./limits { Batch, Limit, TestNumber, Verdict }

// The search stops to look for a match after this many limits.
const stride = 256

// A vector holds twice as many tags as test numbers. The multiplication makes it rare for two tests
// to share a tag, however they're numbered.
fn tag_of(test_number: TestNumber) -> u16 { u16((test_number *% 0x9e37_79b1) >> 16) }

// The limits in their file's order. `tags` has each one's tag, and is padded to whole strides.
pub type VectorScan { pub readonly listed: List<Limit>, tags: List<u16> }
  claim @tags.size % stride == 0 and @tags.size >= @listed.size
  claim every i, limit in @listed { @tags[i] == tag_of(limit.test_number) }

pub fn VectorScan.new(take listed: List<Limit>) -> VectorScan {
  claim identical(result.listed, listed)

  var tags = listed.map(limit => tag_of(limit.test_number))
  tags.grow_to(listed.size.round_up(stride), 0)
  VectorScan { listed, tags }
}

// Half of the tags are tested by arithmetic and half by comparison, since the processor does those
// in different units.
inline fn has_tag(tags: [u16], tag: u16) -> Bool {
  require tags.size == stride

  claim result or (every i in 0..stride { tags[i] != tag })

  var least = [u16(0); 32]
  for k in 0..32 {
    first_half =
      min(min(tags[k] ^ tag, tags[k + 32] ^ tag), min(tags[k + 64] ^ tag, tags[k + 96] ^ tag))
    is_in_second_half = (tags[k + 128] == tag)
      | (tags[k + 160] == tag)
      | (tags[k + 192] == tag)
      | (tags[k + 224] == tag)
    least[k] = if is_in_second_half { 0 } else { first_half }
  }

  masks.bitmask_x32(k => least[k] == 0) != 0
}

spec fn is_absent_before(listed: [Limit], test_number: TestNumber, end: Int) -> Bool {
  every i, limit in listed { i >= end or limit.test_number != test_number }
}

// Returns the position of the test's first limit, or the number of limits if it has none.
inline fn find(listed: [Limit], tags: [u16], test_number: TestNumber) -> Size {
  proved require tags.size % stride == 0 and tags.size >= listed.size
  proved require every i, limit in listed { tags[i] == tag_of(limit.test_number) }

  claim result <= listed.size
  claim if result < listed.size { listed[result].test_number == test_number }
  claim is_absent_before(listed, test_number, result)

  tag = tag_of(test_number)
  var at: Size = 0
  while at + stride <= tags.size {
    // The search never goes past a limit for this test.
    invariant is_absent_before(listed, test_number, at)
    invariant at % stride == 0

    if has_tag(tags[at..at + stride], tag) {
      for part in 0..stride / 64 {
        invariant is_absent_before(listed, test_number, at + 64 * part)

        first = at + 64 * part
        var matches = masks.bitmask_x64(k => tags[first + k] == tag)
        spec var from = 0
        while matches != 0 {
          invariant 0 <= from <= 64 and is_absent_before(listed, test_number, first + from)
          invariant every k in 0..64 {
            has_bit(matches, k) == (k >= from and tags[first + k] == tag)
          }

          position = first + masks.first_set_bit(matches)
          if position < listed.size and listed[position].test_number == test_number {
            return position
          }

          spec from = position - first + 1
          matches = masks.clear_first_set_bit(matches)
        }
      }
    }

    at += stride
  }

  listed.size
}

pub simd fn VectorScan.check(self, batch: Batch) -> List<Verdict> {
  claim result == limits.check_naively(@listed, batch)

  simd512.enable()
  (listed, tags) = (@listed[..], @tags[..])
  (test_numbers, values) = (batch.test_numbers[..], batch.values[..])
  var verdicts = List.filled(batch.size(), Verdict.unknown)
  for i, edit verdict in verdicts {
    position = find(listed, tags, test_numbers[i])
    if position < listed.size { verdict = listed[position].judge(values[i]) }
  }

  verdicts
}
