// Finds the one way to fill a vote's tied bits that passes the checksum, if there is just one.
//
// Two copies can differ in dozens of bits, which is too many to try every way. So both searches
// work from the effect that each tied bit has on `Checksum.mismatch`.
import ./bits { Bits, Width, all_ones }
import ./checksum { Checksum, holds, mismatch_of }

part proofs/ties

// The tied positions that hold a one.
pub type Filling = List<Int>

// Whether the positions are in order, and the message has a zero at each.
pub spec fn are_open(tied: [Int], message: [Bool]) -> Bool {
  every index, position in tied {
    message.get(position) == false and every earlier in 0..index { tied[earlier] < position }
  }
}

// Whether `other` is the message, with some bits in the tied positions.
pub spec fn fills(other: [Bool], message: [Bool], tied: [Int]) -> Bool {
  other.size == message.size
    and every position, bit in message { other[position] == bit or tied.has(position) }
}

// Returns none if no filling passes, or several do.
pub fn only_filling(rule: Checksum, message: Bits, tied: [Int]) -> Filling? {
  proved require are_open(tied, message)
  claim if result is some(ones) {
    every other: Bits {
      if fills(other, message, tied) and holds(rule, other) {
        every position in tied { other[position] == ones.has(position) }
      }
    }
  }

  // If some effects cancel by exclusive or, they turn any answer into a second one. Among more
  // effects than the checksum has bits, some always do.
  if rule.method is not :sum(_) and tied.size > rule.stored.width { return none }

  mismatch = rule.mismatch(message)
  effects = effects_of(rule, message, mismatch, tied)
  chosen = try match rule.method {
    :crc(_, _) | :xor(_) => cancel_by_xor(mismatch, effects)
    :sum(_) => cancel_by_adding(mismatch, effects, rule.stored.width)
  }

  prove every other: Bits {
    if fills(other, message, tied) and holds(rule, other) {
      is_choice(chosen, picks_of(other, tied))
    }
  } by {
    answer_cancels(rule, message, tied, effects, other)
  }

  ones = chosen.map(index => tied[index])
  prove every index, position in tied { ones.has(position) == chosen.has(index) }
  ones
}

// What setting each tied bit does to the message's mismatch. Under a sum, there may be thousands.
fn effects_of(rule: Checksum, take message: Bits, mismatch: u64, tied: [Int]) -> List<u64> {
  proved require are_open(tied, message) and mismatch == mismatch_of(rule, message)
  claim are_effects(result, rule, old message, tied)

  if rule.method is :sum(word) { return tied.map(position => rule.weight(word, position)) }

  var effects = List<u64>()
  for done, position in tied {
    invariant message == old message and are_effects(effects, rule, message, tied[..done])

    message[position] = true
    effects.push(rule.mismatch(message) ^ mismatch)
    message[position] = false
  }

  effects
}

// The exclusive or of some effects. Bit i of `members` says whether effect i is one of them.
data Combination { value: u64, members: u64 }

// Gaussian elimination. Returns the indexes of the only effects that combine to `mismatch`.
fn cancel_by_xor(mismatch: u64, effects: [u64]) -> List<Int>? {
  proved require effects.size <= 64
  claim if result is some(chosen) {
    every picks: List<Bool> {
      if picks.size == effects.size and xor_total(effects, picks, effects.size) == mismatch {
        is_choice(chosen, picks)
      }
    }
  }

  var basis = List<Combination>()
  for index, effect in effects {
    invariant is_spanned(effects, index, basis)

    reduced = reduce(Combination { value: effect, members: u64(1) << index }, basis)
    if reduced.value == 0 { return none }
    basis.push(reduced)
  }

  answer = reduce(Combination { value: mismatch, members: 0 }, basis)
  if answer.value != 0 { return none }
  prove every picks: List<Bool> {
    if xor_total(effects, picks, effects.size) == mismatch {
      every index in 0..effects.size {
        (((answer.members >> index) & 1) == 1) == is_picked(picks, index)
      }
    }
  } by {
    reducing_finds_the_picks(effects, basis, picks)
  }

  List.filled_by(effects.size, index => index).filter(index => ((answer.members >> index) & 1) == 1)
}

// Clears the highest bit of each row from `combination`. No later row has that bit.
fn reduce(take combination: Combination, basis: [Combination]) -> Combination {
  claim result == reduced_by(old combination, basis)

  for done, row in basis {
    invariant combination == reduced_by(old combination, basis[..done])

    if (combination.value ^ row.value) < combination.value {
      combination.value ^= row.value
      combination.members ^= row.members
    }
  }

  combination
}

// What the effect at `index` adds to the mismatch.
data Step { index: Size, change: Int }

// Returns the indexes of the only effects that bring `mismatch` to 0, modulo 2 to the `width`.
//
// Each effect is a power of two or its negative. Going from the largest down, it's taken or left,
// whichever keeps 0 within reach of the rest. If both do, they leave the same lower columns to
// the rest, so there's no answer or there are two.
fn cancel_by_adding(mismatch: u64, effects: [u64], width: Width) -> List<Int>? {
  claim if result is some(chosen) {
    every picks: List<Bool> {
      if cancels(mismatch, effects, width, picks) { is_choice(chosen, picks) }
    }
  }

  var steps =
    List.filled_by(effects.size, index => Step { index, change: at_top(effects[index], width) })
  spec listed = steps
  steps.sort_by(step => -i128(step.change).abs())
  var total = i128(at_top(mismatch, width)), chosen = List<Int>()
  var least = steps.sum(step => i128(min(step.change, 0)))
  var most = steps.sum(step => i128(max(step.change, 0)))
  prove every picks: List<Bool> {
    if cancels(mismatch, effects, width, picks) { reaches_zero(total, steps, picks) }
  } by {
    steps_add_up(effects, width, listed, picks, effects.size)
    top_is_additive(mismatch, sum_total(effects, picks, effects.size), width)
  }

  for done, step in steps {
    invariant least == steps[done..].sum(later => min(later.change, 0))
    invariant most == steps[done..].sum(later => max(later.change, 0))
    invariant every picks: List<Bool> {
      if cancels(mismatch, effects, width, picks) {
        reaches_zero(total, steps[done..], picks) and follows(chosen, steps[..done], picks)
      }
    }

    least -= min(step.change, 0)
    most -= max(step.change, 0)
    prove every picks: List<Bool> {
      after = total + change_by(step, picks)
      if reaches_zero(total, steps[done..], picks) {
        reaches_zero(after, steps[done + 1..], picks) and can_reach(after, least, most)
      }
    } by {
      next_step(total, steps, done, picks)
    }

    may_take = is_within_reach(total + step.change, least, most)
    if may_take == is_within_reach(total, least, most) { return none }
    if may_take {
      total += step.change
      chosen.push(step.index)
    }
  }

  if u64.wrap(total) == 0 { chosen } else { none }
}

// Moves a sum's bits to the top of a signed word, so that it wraps just as the word does.
fn at_top(value: u64, width: Width) -> Int { Int.wrap(value <<% (64 - width)) }

// Whether adding something from `least` to `most` can make the total wrap to 0.
fn is_within_reach(total: i128, least: i128, most: i128) -> Bool {
  claim result == can_reach(total, least, most)

  i128(u64.wrap(-total - least)) <= most - least
}
