// Why it's enough to count only the readings that didn't pass.
part of comparison

proof fn only_passes_are_left_out(verdicts: [Verdict], end: Int, verdict: Verdict) {
  require 0 <= end <= verdicts.size
  decreases end

  claim not_passed_before(verdicts, end).size == end - verdicts[..end].count_of(:pass)
  claim not_passed_before(verdicts, end).count(i => verdicts.get(i) == verdict)
    == if verdict == :pass { 0 } else { verdicts[..end].count_of(verdict) }

  if end > 0 { only_passes_are_left_out(verdicts, end - 1, verdict) }
}
