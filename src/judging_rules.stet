// What the claims about a vote's outcome mean.
part of judging

// Whether the outcome is what the vote of these copies allows.
pub spec fn is_outcome_of(outcome: Outcome, kind: Kind, copies: [Bits], needed: Int) -> Bool {
  match outcome {
    :recovered(recovered) => vote.is_sound(
      recovered.bits,
      copies,
      kind.size,
      kind.checksum is not none,
    )
      and (kind.checksum is none
        or (kind.checksum is some(rule)
          and holds(rule, recovered.bits)
          and vote.is_only_answer(recovered.bits, copies, rule)
          and every version in copies { not is_own_message(rule, version, recovered.bits) }))
      and copies.size >= needed
    :lost(:tied(_) | :too_unlike(_)) => any position in 0..kind.size {
      not vote.is_decided(copies, position)
    }
    :lost(:fails_checksum) =>
      kind.checksum is some(rule) and vote.has_no_answer(copies, kind.size, rule)
    :lost(:too_few_copies(_)) => copies.size < needed
    :lost(:reused_identity(winner) | :tipped(winner)) => vote.is_sound(
      winner, copies, kind.size, true,
    ) and any version in copies { bits.differences(winner, version) > 3 }
  }
}

// Whether one copy is enough to show that a message other than the winner was sent.
spec fn is_own_message(rule: Checksum, version: [Bool], winner: [Bool]) -> Bool {
  rule.stored.width >= 8 and holds(rule, version) and checked_differences(rule, winner, version) > 3
}

// How many of the bits in which they differ are in the checksum or the fields that it covers.
spec fn checked_differences(rule: Checksum, message: [Bool], other: [Bool]) -> Int {
  range_list(0, message.size).count(
    position => message.get(position) != other.get(position)
      and (rule.covered.has(position)
        or rule.stored.start <= position < rule.stored.start + rule.stored.width)
  )
}
