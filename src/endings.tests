const agreed = Summary {
  differences: 0,
  has_limits: true,
  has_station: false,
  overturned: 0,
  has_match: false,
}

const matched = Summary { ..agreed, has_station: true, has_match: true }

test "the last line gives the first ending that fits, and its reason" {
  expect Summary { ..matched, differences: 1200, overturned: 1 }.last_line()
    == "DIFFERENT: the checkers disagree on 1,200 readings. Keep the compiled table off the line."
  expect Summary { ..matched, overturned: 1, has_match: false }.last_line()
    == "CHANGED: the table overturns the station on 1 reading."
  expect Summary { ..matched, has_match: false, has_limits: each(false, true) }.last_line()
    == "INCONCLUSIVE: no reading could be compared with the station."
  expect Summary { ..agreed, has_limits: false }.last_line()
    == "INCONCLUSIVE: no recorded reading has limits."
  expect each(agreed, matched).last_line()
    == "IDENTICAL: the two checkers gave the same verdict on every reading."
}
