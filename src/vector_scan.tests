import random

// Each limit passes only its own position, so a verdict shows which one was found.
fn numbered(test_numbers: [TestNumber]) -> List<Limit> {
  List.filled_by(test_numbers.size, i => {
    Limit { test_number: test_numbers[i], low: :inclusive(F64(i)), high: :inclusive(F64(i)) }
  })
}

test "every limit is found, in lists that end on and beside a stride's end" {
  size = each(0, 1, stride - 1, stride, stride + 1, 3 * stride + 70)
  var batch = Batch.new(), expected = List<Verdict>()
  for i in 0..size + 2 {
    batch.add(u32(10 * i + 1), F64(i))
    expected.push(if i < size { :pass } else { :unknown })
  }

  // Test 0 has the same tag as the padding.
  batch.add(0, 0.0)
  expected.push(:unknown)
  expect VectorScan(numbered(List.filled_by(size, i => u32(10 * i + 1)))).check(batch) == expected
}

// Multiplying by this undoes the multiplication in `tag_of`.
const inverse: u32 = 0x0e8b_2f51

test "tests that share a tag or are listed twice get the naive lookup's verdict" (
  size: u8,
  seed: u16,
) {
  var rng = random.new(seed), batch = Batch.new()
  numbers = List.filled_by(3 * Int(size), _ => u32((rng.below(8) << 16) + rng.below(90)) *% inverse)
  expect numbers.all(number => tag_of(number) < 8)

  for i, number in numbers { batch.add(number, F64(i)) }
  listed = numbered(numbers[..2 * Int(size)])
  expect VectorScan(listed).check(batch) == limits.check_naively(listed, batch)
}
