import random

type Name = a | b | c | d
type Row = (Name, Mark, Verdict)

fn units_of(rows: [Row]) -> Units {
  var units = Units.new()
  units.add(rows.map(row => "{row.0.name}"), rows.map(row => row.1), rows.map(row => row.2))
  units
}

test "a side rejects a unit if it rejects any reading, even one that passes a retest" {
  units = units_of([
    (:d, :accepted, :pass),
    (:b, :rejected, :pass),
    (:c, :blank, :unknown),
    (:a, :rejected, :unknown),
    (:b, :accepted, :too_low),
    (:d, :blank, :not_a_number),
    (:a, :accepted, :pass),
    (:d, :accepted, :pass),
  ])
  expect units.size() == 4
  expect units.overturned() == [("d", :overkill), ("a", :escape)]
}

test "units come out the same however their rows are ordered or divided" (
  rows: List<Row>,
  seed: u16,
) {
  var rng = random.new(seed), shuffled = rows
  rng.shuffle(edit shuffled)
  cut = rng.below(rows.size + 1)
  var joined = units_of(shuffled[..cut])
  joined.append(units_of(shuffled[cut..]))

  expect joined == units_of(rows)
  expect joined.overturned() == units_of(shuffled).overturned()
}
