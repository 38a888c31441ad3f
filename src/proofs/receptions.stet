// The lemma for the proof that repeats never change the track.
part of receptions

pub proof fn same_receptions(lines: [List<u8>], others: [List<u8>], needs_times: Bool) {
  require hold_the_same(lines, others, needs_times)
  claim if parse(lines, needs_times) returns first {
    if parse(others, needs_times) returns second { first.receptions == second.receptions }
  }

  same_members_sorted(
    once_each(read_lines(lines, needs_times).timed),
    once_each(read_lines(others, needs_times).timed),
    (a, b) => a < b,
  )
}
