// Why it's enough to count only the readings that didn't pass.
part of comparison

proof fn only_passes_are_left_out(verdicts: [Verdict], end: Int, verdict: Verdict) {
  require 0 <= end <= verdicts.size
  decreases end

  claim not_passed_before(verdicts, end).size == end - verdicts[..end].count_of(:pass)
  claim not_passed_before(verdicts, end).count(i => verdicts.get(i) == verdict)
    == if verdict == :pass { 0 } else { verdicts[..end].count_of(verdict) }

  if end > 0 { only_passes_are_left_out(verdicts, end - 1, verdict) }
}

proof fn no_unknown_is_left_out(
  batch: Batch,
  verdicts: [Verdict],
  end: Int,
  test_number: TestNumber,
) {
  decreases end

  claim unknown_among(not_passed_before(verdicts, end), batch, verdicts, test_number)
    == unknown_among(range_list(0, end), batch, verdicts, test_number)

  if end > 0 {
    no_unknown_is_left_out(batch, verdicts, end - 1, test_number)
  }
}
