import random
import ./formats

// Returns the cell's value as a decimal and as a whole number. `before` repeats in front of it, as
// the rest of its row would.
fn converted(cell: [u8], before: Str = ",") -> (F64, u32) {
  text = concat([before.repeat(16), cell, "\n"])
  end = text.size - 1
  var decimals = Decimals.new(), whole_numbers = WholeNumbers.new()
  decimals.load(0, text, end - cell.size, end)
  decimals.convert(1)
  whole_numbers.load(0, text, end - cell.size, end)
  whole_numbers.convert(1)
  (decimals.values[0], whole_numbers.values[0])
}

fn as_decimal(cell: [u8], before: Str = ",") -> F64 { converted(cell, before).0 }

fn as_whole(cell: [u8], before: Str = ",") -> u32 { converted(cell, before).1 }

fn expect_declined_or_parsed_alike(cell: [u8], before: Str) {
  text = cell.utf8_lossy()
  (decimal, whole) = converted(cell, before)
  expect decimal.is_nan() or formats.parse_number(text)?.bits() == decimal.bits()
  expect whole == declined or formats.parse_test_number(text) == whole
}

test "the usual forms are converted, and not declined" {
  cell = each(
    "0",
    "-0",
    "+7",
    "5.",
    ".5",
    "-0.000123456",
    "1.65578e+06",
    "-1.23456E-09",
    "1e7",
    "2.5e-7",
    "1e22",
    "9007199254740993",
    "-.123456789012345",
  )
  expect as_decimal(cell, each(",", "e", ".", "9")).bits() == cell.to_float()?.bits()
  expect [as_whole("0"), as_whole("007", "9"), as_whole("99999999")] == [0, 7, 99_999_999]
}

test "what isn't a number, or would take two roundings, is declined" {
  cell = each(
    "",
    "-",
    ".",
    "-.",
    "e5",
    ".e5",
    "1e",
    "1e+",
    "1.2.3",
    "1.234567.89",
    "1e1.",
    "--1",
    "1e23",
    "1.5e-22",
    "1e100",
    "12345678901234567",
    "nan",
    " 1",
  )
  expect as_decimal(cell).is_nan()
  expect as_whole(each("", "-1", "+1", "1.0", "123456789", " 1")) == declined
}

test "every short cell is declined or parsed alike" {
  set_time_limit(120s)

  alphabet = "09.-+eE/:".bytes
  size = each(1..=5)
  for code in 0..alphabet.size.pow(size) {
    cell = List.filled_by(size, i => alphabet[code / alphabet.size.pow(i) % alphabet.size])
    expect_declined_or_parsed_alike(cell, "e-1")
  }
}

test "numbers of any shape, and with any byte changed, are declined or parsed alike" (seed: u16) {
  var rng = random.new(seed)
  for _ in 0..100 {
    var cell = List.filled_by(1 + rng.below(18), _ => u8('0' + rng.below(10)))
    if rng.below(4) > 0 { cell.insert(rng.below(cell.size + 1), '.') }
    if rng.below(2) > 0 { cell.insert(0, "+-"[rng.below(2)]) }
    if rng.below(2) > 0 {
      cell.extend(["e", "E", "e-", "e+", "E-"][rng.below(5)])
      cell.extend(rng.below(40).zero_pad(rng.below(4)))
    }

    if rng.below(3) == 0 { cell[rng.below(cell.size)] = u8(rng.below(256)) }
    expect_declined_or_parsed_alike(cell, [",", "1.e-", "9"][rng.below(3)])
  }
}
