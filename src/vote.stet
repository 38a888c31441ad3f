// Settles the copies of one message, by a vote on each bit.
import ./bits { Bits }
import ./checksum { Checksum, holds }
import ./ties

pub type Verdict = settled(bits: Bits, broken_ties: Size) | tied(ties: Size) | fails_checksum

// What most of the copies have at each position, or none where they are evenly split.
type Tally = List<Bool?>

pub spec fn votes_for(copies: [Bits], position: Int, value: Bool) -> Int {
  copies.count(bits => bits.get(position) == value)
}

pub spec fn has_majority(copies: [Bits], position: Int, value: Bool) -> Bool {
  2 * votes_for(copies, position, value) > copies.size
}

pub spec fn is_decided(copies: [Bits], position: Int) -> Bool {
  has_majority(copies, position, true) or has_majority(copies, position, false)
}

pub spec fn is_sound(bits: [Bool], copies: [Bits], size: Int, may_break_ties: Bool) -> Bool {
  bits.size == size and every position in 0..size {
    has_majority(copies, position, bits[position])
      or (may_break_ties and not is_decided(copies, position))
  }
}

pub spec fn is_only_answer(bits: [Bool], copies: [Bits], rule: Checksum) -> Bool {
  every other: Bits {
    if is_sound(other, copies, bits.size, true) and holds(rule, other) { other == bits }
  }
}

pub spec fn has_no_answer(copies: [Bits], size: Int, rule: Checksum) -> Bool {
  every bits: Bits {
    not (is_sound(bits, copies, size, true) and holds(rule, bits))
  }
}

fn majority_at(copies: [Bits], position: Size) -> Bool? {
  require copies.all(bits => position < bits.size)
  claim (result == true) == has_majority(copies, position, true)
  claim (result == false) == has_majority(copies, position, false)

  var ones = 0
  for done, bits in copies {
    invariant ones == votes_for(copies[..done], position, true)
    invariant done - ones == votes_for(copies[..done], position, false)

    if bits[position] { ones += 1 }
  }

  zeros = copies.size - ones
  if ones == zeros { none } else { ones > zeros }
}

fn tally(copies: [Bits], size: Size) -> Tally {
  require copies.all(bits => bits.size == size)
  claim result.size == size
  claim every position in 0..size {
    (result[position] == true) == has_majority(copies, position, true)
      and (result[position] == false) == has_majority(copies, position, false)
  }

  List.filled_by(size, position => majority_at(copies, position))
}

pub fn settle(copies: [Bits], size: Size, checksum: Checksum?) -> Verdict {
  require copies.all(bits => bits.size == size)

  // No majority is overruled, and no tie is broken without a checksum.
  claim if result is :settled(bits, _) { is_sound(bits, copies, size, checksum is not none) }
  claim if result is :settled(bits, _) and checksum is some(rule) { holds(rule, bits) }

  // A tie is only broken if it has one answer: no other message that the majorities allow passes.
  claim if result is :settled(bits, _) and checksum is some(rule) {
    is_only_answer(bits, copies, rule)
  }

  // Only a tie or a checksum can keep a message from being settled.
  claim if every position in 0..size { is_decided(copies, position) } {
    result is :settled(_, 0) or (checksum is not none and result is :fails_checksum)
  }

  claim if result is :fails_checksum | :settled(_, 0) {
    every position in 0..size { is_decided(copies, position) }
  }

  claim if result is :fails_checksum {
    checksum is some(rule) and has_no_answer(copies, size, rule)
  }

  votes = tally(copies, size)
  tied = List.filled_by(size, position => position).filter(position => votes[position] is none)
  if tied.is_empty() {
    bits = filled(votes, [])
    if checksum is some(rule) and not rule.passes(bits) { return :fails_checksum }
    return :settled(bits, 0)
  }

  rule = checksum else return :tied(tied.size)
  ones = ties.only_filling(rule, filled(votes, []), tied) else return :tied(tied.size)
  bits = filled(votes, ones)
  if not rule.passes(bits) { panic("the filling that was found passes the checksum") }
  :settled(bits, tied.size)
}

fn filled(votes: Tally, ones: ties.Filling) -> Bits {
  set = Set.of(ones)
  List.filled_by(votes.size, position => votes[position] else set.has(position))
}

// However the damage is spread, the message that was sent comes back if most copies have each bit
// right.
pub proof fn minority_damage_is_mended(sent: Bits, copies: [Bits], checksum: Checksum?) {
  require copies.all(bits => bits.size == sent.size)
  require every position in 0..sent.size { has_majority(copies, position, sent[position]) }
  require checksum is none or (checksum is some(rule) and holds(rule, sent))
  claim if settle(copies, sent.size, checksum) returns verdict {
    verdict is :settled(bits, 0) and bits == sent
  }
}
