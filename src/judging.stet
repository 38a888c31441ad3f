// Judges whether the vote of a message's copies can be believed.
import ./bits { Bits }
import ./checksum { Checksum, holds }
import ./layout { Kind }
import ./vote

part judging_rules

// Two strings of bits that differ in no more places than this are taken for one message and a
// damaged copy of it, when there is reason to ask.
pub const light_damage = 3

// A narrower checksum lets damage through too often for one copy to show a second message.
const min_width_for_lone_rival = 8

// A copy looks nothing like the winner if more than one in this many of its bits differ.
const foreign_one_in = 8

// How many of a checksum's bits a wide tie has to leave unused, for its answer not to be chance.
const min_spare_bits = 8

pub type Outcome = recovered(Recovered) | lost(Loss)

pub data Recovered { bits: Bits, broken_ties: Size }

pub type Loss =
  | tied(ties: Size)
  | fails_checksum
  | too_few_copies(needed: Int)
  | too_unlike(ties: Size)
  | reused_identity(winner: Bits)
  | tipped(winner: Bits)

// `is_drawn_out` says that the copies were heard over more than a window.
pub fn decide(kind: Kind, copies: [Bits], min_copies: Int, is_drawn_out: Bool) -> Outcome {
  claim is_outcome_of(result, kind, copies, min_copies)

  match vote.settle(copies, kind.size, kind.checksum) {
    :tied(ties) => :lost(:tied(ties))
    :fails_checksum => :lost(:fails_checksum)
    :settled(_, _) if copies.size < min_copies => :lost(:too_few_copies(min_copies))
    :settled(bits, _) if has_rival(kind, copies, bits) => :lost(:reused_identity(bits))
    :settled(bits, _) if joins_two_rounds(copies, bits, is_drawn_out) =>
      :lost(:reused_identity(bits))
    :settled(bits, _) if was_tipped(kind, copies, bits) => :lost(:tipped(bits))
    :settled(bits, ties) if is_coincidence(kind, copies, bits, ties) => :lost(:too_unlike(ties))
    :settled(bits, broken_ties) => :recovered(Recovered { bits, broken_ties })
  }
}

// Whether the vote overruled what looks like a sound message of its own, as it does when a collar's
// counter comes round again. The winner would then be given the other message's offsets.
fn has_rival(kind: Kind, copies: [Bits], winner: Bits) -> Bool {
  claim if result {
    any version in copies { bits.differences(winner, version) > 3 }
  }

  claim if kind.checksum is some(rule) and not result {
    every version in copies { not is_own_message(rule, version, winner) }
  }

  outsiders = outsiders_of(copies, winner)
  has_sound_outsider(kind, outsiders, winner)
    or has_repeated_outsider(kind, outsiders)
    or outsiders_agree(kind, outsiders, winner)
}

// The copies that are too far from the winner to be taken for it with light damage.
fn outsiders_of(copies: [Bits], winner: Bits) -> List<Bits> {
  copies.filter(version => bits.distance(winner, version) > light_damage)
}

fn has_sound_outsider(kind: Kind, outsiders: [Bits], winner: Bits) -> Bool {
  rule = kind.checksum else return false
  outsiders.any(version => passes_as_another(rule, version, winner))
}

// Whether the checksum shows that one copy isn't just the winner with damage. It can't tell for the
// bits that it leaves out.
fn passes_as_another(rule: Checksum, version: Bits, winner: Bits) -> Bool {
  claim result == is_own_message(rule, version, winner)

  if rule.stored.width < min_width_for_lone_rival or not rule.passes(version) { return false }
  covered = Set.of(rule.covered)
  var differences = 0
  for position, bit in winner {
    is_checked = covered.has(position) or rule.stored.start <= position < rule.stored.end()
    differences += Int(is_checked and bit != version[position])
  }

  differences > light_damage
}

// Whether one arrived identically twice, and passes any checksum.
fn has_repeated_outsider(kind: Kind, outsiders: [Bits]) -> Bool {
  var counts = Map<Bits, Int>()
  for version in outsiders { counts.increment(version) }
  counts.any((version, count) => count >= 2 and kind.passes_checksum(version))
}

// None of a rival's copies has to be whole. If the winner is a mix of two messages, the outsiders
// have copies of both, so those that are like the farthest one also get a vote to themselves.
fn outsiders_agree(kind: Kind, outsiders: [Bits], winner: Bits) -> Bool {
  farthest = outsiders.max_by(version => bits.distance(winner, version)) else return false
  alike = outsiders.filter(version => bits.distance(farthest, version) <= 2 * light_damage)
  agree_on_another(kind, outsiders, winner) or agree_on_another(kind, alike, winner)
}

// Whether these copies' own vote gives a message that two of them are close to, and the winner
// isn't.
fn agree_on_another(kind: Kind, copies: [Bits], winner: Bits) -> Bool {
  if copies.size < 2 { return false }
  :settled(rival, _) = vote.settle(copies, kind.size, kind.checksum) else return false
  bits.distance(winner, rival) > light_damage
    and copies.count(version => bits.distance(rival, version) <= light_damage) >= 2
}

// A message's own copies are all heard within a window. If they took longer, a stray may have
// joined two rounds of a number, and the loser's copies and that stray are then both far from the
// winner.
fn joins_two_rounds(copies: [Bits], winner: Bits, is_drawn_out: Bool) -> Bool {
  is_drawn_out and outsiders_of(copies, winner).size >= 2
}

// Whether some bit was decided by a minority of copies that look nothing like the winner. Two
// strays that weren't recognized can side with one damaged copy, and a weak checksum often misses
// that.
fn was_tipped(kind: Kind, copies: [Bits], winner: Bits) -> Bool {
  if kind.has_strong_checksum() { return false }
  limit = max(2 * light_damage, winner.size / foreign_one_in)
  foreign = copies.count(version => bits.distance(winner, version) > limit)
  if foreign == 0 or 2 * foreign > copies.size { return false }

  alike = copies.filter(version => bits.distance(winner, version) <= limit)
  for position, bit in winner {
    if 2 * alike.count(version => version[position] == bit) <= alike.size { return true }
  }

  false
}

// Whether a broken tie is likely to be a mix of different messages. Each tied bit uses up one bit
// of the checksum, so with 16 of them a 16-bit CRC finds an answer in any two receptions. When the
// ties are many and leave too little of it, the answer also has to be close to something that
// arrived.
fn is_coincidence(kind: Kind, copies: [Bits], answer: Bits, ties: Size) -> Bool {
  checksum = kind.checksum else return false
  ties > 2 * light_damage
    and checksum.stored.width - ties < min_spare_bits
    and copies.all(version => bits.distance(answer, version) > light_damage)
}
