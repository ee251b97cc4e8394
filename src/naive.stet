// The naive lookup as the tool runs it. Like `limits.look_up`, it searches the limits from the top
// for each reading, with no sorting, no index and nothing remembered from the reading before. It
// only differs in comparing many limits with one instruction.
import masks
import cpu/simd512
import ./limits { Batch, Limit, TestNumber, Verdict }

// The search stops to look for a match after this many limits.
const stride = 256

// A vector holds twice as many tags as test numbers. The multiplication makes it rare for two tests
// to share a tag, however they're numbered.
fn tag_of(test_number: TestNumber) -> u16 { u16((test_number *% 0x9e37_79b1) >> 16) }

// The limits in their file's order. `tags` has each one's tag, and is padded to whole strides.
pub type LimitList { pub readonly listed: List<Limit>, tags: List<u16> }
  claim @tags.size % stride == 0 and @tags.size >= @listed.size
  claim every i, limit in @listed { @tags[i] == tag_of(limit.test_number) }

pub fn LimitList.new(take listed: List<Limit>) -> LimitList {
  var tags = listed.map(limit => tag_of(limit.test_number))
  tags.grow_to(listed.size.round_up(stride), 0)
  LimitList { listed, tags }
}

// Half of the tags are tested by arithmetic and half by comparison, since the processor does those
// in different units.
inline fn has_tag(tags: [u16], tag: u16) -> Bool {
  require tags.size == stride

  var least = [u16(0); 32]
  for k in 0..32 {
    first_half =
      min(min(tags[k] ^ tag, tags[k + 32] ^ tag), min(tags[k + 64] ^ tag, tags[k + 96] ^ tag))
    is_in_second_half = (tags[k + 128] == tag)
      | (tags[k + 160] == tag)
      | (tags[k + 192] == tag)
      | (tags[k + 224] == tag)
    least[k] = if is_in_second_half { 0 } else { first_half }
  }

  masks.bitmask_x32(k => least[k] == 0) != 0
}

// Returns the position of the test's first limit, or the number of limits if it has none.
inline fn find(listed: [Limit], tags: [u16], test_number: TestNumber) -> Size {
  tag = tag_of(test_number)
  var at: Size = 0
  while at + stride <= tags.size {
    if has_tag(tags[at..at + stride], tag) {
      for part in 0..stride / 64 {
        first = at + 64 * part
        var matches = masks.bitmask_x64(k => tags[first + k] == tag)
        while matches != 0 {
          position = first + masks.first_set_bit(matches)
          if position < listed.size and listed[position].test_number == test_number {
            return position
          }

          matches = masks.clear_first_set_bit(matches)
        }
      }
    }

    at += stride
  }

  listed.size
}

pub simd fn LimitList.check(self, batch: Batch) -> List<Verdict> {
  tested claim result == limits.check_naively(@listed, batch)

  simd512.enable()
  (listed, tags) = (@listed[..], @tags[..])
  (test_numbers, values) = (batch.test_numbers[..], batch.values[..])
  var verdicts = List.filled(batch.size(), Verdict.unknown)
  for i, edit verdict in verdicts {
    position = find(listed, tags, test_numbers[i])
    if position < listed.size { verdict = listed[position].judge(values[i]) }
  }

  verdicts
}
