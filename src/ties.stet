// Finds the one way to fill a vote's tied bits that passes the checksum, if there is just one.
//
// Two copies can differ in dozens of bits, which is too many to try every way. So both searches
// work from the effect that each tied bit has on `Checksum.mismatch`.
import ./bits { Bits, Width, all_ones }
import ./checksum { Checksum }

// The tied positions that hold a one.
pub type Filling = List<Int>

// `message` has a zero at each tied position. Returns none if no filling passes, or several do.
pub fn only_filling(checksum: Checksum, take message: Bits, tied: [Int]) -> Filling? {
  width = checksum.stored.width
  mismatch = checksum.mismatch(message)
  var with_each_set = List<u64>()
  for position in tied {
    message[position] = true
    with_each_set.push(checksum.mismatch(message))
    message[position] = false
  }

  chosen = try match checksum.method {
    :crc(_, _) | :xor(_) => cancel_by_xor(mismatch, with_each_set.map(after => after ^ mismatch))
    :sum(_) => {
      effects = with_each_set.map(after => (after -% mismatch) & all_ones(width))
      cancel_by_adding(mismatch, effects, width)
    }
  }

  chosen.map(index => tied[index])
}

// The exclusive or of some effects. Bit i of `members` says whether effect i is one of them.
data Combination { value: u64, members: u64 }

// Gaussian elimination. Returns the indexes of the only effects that combine to `mismatch`.
fn cancel_by_xor(mismatch: u64, effects: [u64]) -> List<Int>? {
  // If some effects cancel each other, they turn any answer into a second one. Among more effects
  // than a u64 has bits, some always do.
  if effects.size > 64 { return none }

  var basis = List<Combination>()
  for index, effect in effects {
    reduced = reduce(Combination { value: effect, members: u64(1) << index }, basis)
    if reduced.value == 0 { return none }
    basis.push(reduced)
  }

  answer = reduce(Combination { value: mismatch, members: 0 }, basis)
  if answer.value != 0 { return none }
  List.filled_by(effects.size, index => index).filter(index => ((answer.members >> index) & 1) == 1)
}

// Clears the highest bit of each row from `combination`. No later row has that bit.
fn reduce(take combination: Combination, basis: [Combination]) -> Combination {
  for row in basis {
    if (combination.value ^ row.value) < combination.value {
      combination.value ^= row.value
      combination.members ^= row.members
    }
  }

  combination
}

// The choices of effects that reach some total.
type Ways = one(List<Int>) | several

// Returns the indexes of the only effects that bring `mismatch` to 0, modulo 2 to the `width`.
//
// It works up from the lowest column, as long addition does. Once no effect that's left can change
// a column, the totals with a one there are dropped. Each effect is a power of two or its negative,
// so the totals that remain differ only by a carry, and there are few of them.
fn cancel_by_adding(mismatch: u64, effects: [u64], width: Width) -> List<Int>? {
  // A bit with no effect could have either value.
  if effects.has(0) { return none }

  var totals = Map<u64, Ways>()
  totals[mismatch] = :one([])
  for column in 0..width {
    for index, effect in effects {
      if effect.trailing_zeros() != column { continue }
      for total, ways in copy totals {
        reached = (total +% effect) & all_ones(width)
        totals[reached] = if ways is :one(chosen) and not totals.has(reached) {
          :one(chosen + [index])
        } else {
          :several
        }
      }
    }

    totals.retain((total, _) => ((total >> column) & 1) == 0)
  }

  if totals.get(0) is some(:one(chosen)) { chosen } else { none }
}
