// Finds the one way to fill a vote's tied bits that passes the checksum, if there is just one.
//
// Two copies can differ in dozens of bits, which is too many to try every way. So both searches
// work from the effect that each tied bit has on `Checksum.mismatch`.
import ./bits { Bits, Width, all_ones }
import ./checksum { Checksum, holds, mismatch_of }

part proofs/ties

// The tied positions that hold a one.
pub type Filling = List<Int>

// Whether the positions are in order, and the message has a zero at each.
pub spec fn are_open(tied: [Int], message: [Bool]) -> Bool {
  every index, position in tied {
    message.get(position) == false and every earlier in 0..index { tied[earlier] < position }
  }
}

// Whether `other` is the message, with some bits in the tied positions.
pub spec fn fills(other: [Bool], message: [Bool], tied: [Int]) -> Bool {
  other.size == message.size
    and every position, bit in message { other[position] == bit or tied.has(position) }
}

// Returns none if no filling passes, or several do.
pub fn only_filling(rule: Checksum, message: Bits, tied: [Int]) -> Filling? {
  proved require are_open(tied, message)
  claim if result is some(ones) {
    every other: Bits {
      if fills(other, message, tied) and holds(rule, other) {
        every position in tied { other[position] == ones.has(position) }
      }
    }
  }

  // If some effects cancel by exclusive or, they turn any answer into a second one. Among more
  // effects than the checksum has bits, some always do.
  if rule.method is not :sum(_) and tied.size > rule.stored.width { return none }

  mismatch = rule.mismatch(message)
  effects = effects_of(rule, message, mismatch, tied)
  chosen = try match rule.method {
    :crc(_, _) | :xor(_) => cancel_by_xor(mismatch, effects)
    :sum(_) => cancel_by_adding(mismatch, effects, rule.stored.width)
  }

  prove every other: Bits {
    if fills(other, message, tied) and holds(rule, other) {
      is_choice(chosen, picks_of(other, tied))
    }
  } by {
    answer_cancels(rule, message, tied, effects, other)
  }

  ones = chosen.map(index => tied[index])
  prove every index, position in tied { ones.has(position) == chosen.has(index) }
  ones
}

// What setting each tied bit does to the message's mismatch. Under a sum, there may be thousands.
fn effects_of(rule: Checksum, take message: Bits, mismatch: u64, tied: [Int]) -> List<u64> {
  proved require are_open(tied, message) and mismatch == mismatch_of(rule, message)
  claim are_effects(result, rule, old message, tied)

  if rule.method is :sum(word) { return tied.map(position => rule.weight(word, position)) }

  var effects = List<u64>()
  for done, position in tied {
    invariant message == old message and are_effects(effects, rule, message, tied[..done])

    message[position] = true
    effects.push(rule.mismatch(message) ^ mismatch)
    message[position] = false
  }

  effects
}

// The exclusive or of some effects. Bit i of `members` says whether effect i is one of them.
data Combination { value: u64, members: u64 }

// Gaussian elimination. Returns the indexes of the only effects that combine to `mismatch`.
fn cancel_by_xor(mismatch: u64, effects: [u64]) -> List<Int>? {
  proved require effects.size <= 64
  claim if result is some(chosen) {
    every picks: List<Bool> {
      if picks.size == effects.size and xor_total(effects, picks, effects.size) == mismatch {
        is_choice(chosen, picks)
      }
    }
  }

  var basis = List<Combination>()
  for index, effect in effects {
    invariant is_spanned(effects, index, basis)

    reduced = reduce(Combination { value: effect, members: u64(1) << index }, basis)
    if reduced.value == 0 { return none }
    basis.push(reduced)
  }

  answer = reduce(Combination { value: mismatch, members: 0 }, basis)
  if answer.value != 0 { return none }
  prove every picks: List<Bool> {
    if xor_total(effects, picks, effects.size) == mismatch {
      every index in 0..effects.size {
        (((answer.members >> index) & 1) == 1) == is_picked(picks, index)
      }
    }
  } by {
    reducing_finds_the_picks(effects, basis, picks)
  }

  List.filled_by(effects.size, index => index).filter(index => ((answer.members >> index) & 1) == 1)
}

// Clears the highest bit of each row from `combination`. No later row has that bit.
fn reduce(take combination: Combination, basis: [Combination]) -> Combination {
  claim result == reduced_by(old combination, basis)

  for done, row in basis {
    invariant combination == reduced_by(old combination, basis[..done])

    if (combination.value ^ row.value) < combination.value {
      combination.value ^= row.value
      combination.members ^= row.members
    }
  }

  combination
}

// The choices of effects that reach some total.
type Ways = one(List<Int>) | several

// Returns the indexes of the only effects that bring `mismatch` to 0, modulo 2 to the `width`.
//
// It works up from the lowest column, as long addition does. Once no effect that's left can change
// a column, the totals with a one there are dropped. Each effect is a power of two or its negative,
// so the totals that remain differ only by a carry, and there are few of them.
fn cancel_by_adding(mismatch: u64, effects: [u64], width: Width) -> List<Int>? {
  proved require (mismatch & all_ones(width)) == mismatch
  proved require every effect in effects { (effect & all_ones(width)) == effect }
  claim if result is some(chosen) {
    every picks: List<Bool> {
      if cancels(mismatch, effects, width, picks) { is_choice(chosen, picks) }
    }
  }

  // A bit with no effect could have either value.
  if effects.has(0) { return none }

  var totals = Map<u64, Ways>()
  totals[mismatch] = :one([])
  prove every picks: List<Bool> {
    sum_total(effects, picks_so_far(effects, picks, 0, 0), effects.size) == 0
  } by {
    nothing_is_picked(effects, picks_so_far(effects, picks, 0, 0), effects.size)
  }

  for column in 0..width {
    invariant keeps_answers(totals, mismatch, effects, width, column, 0)

    for index, effect in effects {
      invariant keeps_answers(totals, mismatch, effects, width, column, index)

      if effect.trailing_zeros() == column { add_effect(edit totals, effect, index, width) }
      prove every picks: List<Bool> {
        so_far = picks_so_far(effects, picks, column, index + 1)
        if cancels(mismatch, effects, width, picks) {
          is_kept(totals, total_with(mismatch, effects, width, so_far), so_far)
        }
      } by {
        next_pick(mismatch, effects, width, picks, column, index)
      }
    }

    totals.retain((total, _) => ((total >> column) & 1) == 0)
    prove every picks: List<Bool> {
      so_far = picks_so_far(effects, picks, column + 1, 0)
      if cancels(mismatch, effects, width, picks) {
        is_kept(totals, total_with(mismatch, effects, width, so_far), so_far)
      }
    } by {
      prove picks_so_far(effects, picks, column + 1, 0)
        == picks_so_far(effects, picks, column, effects.size)
      if cancels(mismatch, effects, width, picks) {
        column_is_clear(mismatch, effects, width, picks, column + 1)
      }
    }
  }

  prove every effect in effects { effect.trailing_zeros() < width } by {
    is_in_some_column(effect, width)
  }

  prove every picks: List<Bool> {
    if picks.size == effects.size { picks_so_far(effects, picks, width, 0) == picks }
  }

  if totals.get(0) is some(:one(chosen)) { chosen } else { none }
}

// Adds the totals that the effect leads to.
fn add_effect(edit totals: Map<u64, Ways>, effect: u64, index: Size, width: Width) {
  claim every total: u64 {
    every picks: List<Bool> {
      if is_kept(old totals, total, picks) and index < picks.size {
        is_kept(totals, total, picks)
          and is_kept(totals, (total +% effect) & all_ones(width), picks.with_item_at(index, true))
      }
    }
  }

  before = totals.entry_list()
  for done, entry in before {
    invariant every total: u64 {
      every picks: List<Bool> {
        if is_kept(old totals, total, picks) { is_kept(totals, total, picks) }
      }
    }

    invariant every earlier in before[..done] {
      every picks: List<Bool> {
        if is_kept(old totals, earlier.key, picks) and index < picks.size {
          is_kept(
            totals,
            (earlier.key +% effect) & all_ones(width),
            picks.with_item_at(index, true),
          )
        }
      }
    }

    reached = (entry.key +% effect) & all_ones(width)
    totals[reached] = if entry.value is :one(chosen) and not totals.has(reached) {
      :one(chosen + [index])
    } else {
      :several
    }
  }
}
