// Proves that a tie has no answer but the one that was found. An answer is given by its `picks`,
// which say for each tied bit whether it's set.
part of ties

spec fn is_choice(chosen: [Int], picks: [Bool]) -> Bool {
  every index in 0..picks.size { picks[index] == chosen.has(index) }
}

spec fn is_picked(picks: [Bool], index: Int) -> Bool { picks.get(index) == true }

// The exclusive or of the picked effects, among the first `count`.
spec fn xor_total(effects: [u64], picks: [Bool], count: Int) -> u64 {
  if count <= 0 { return 0 }
  before = xor_total(effects, picks, count - 1)
  if is_picked(picks, count - 1) { before ^ (effects.get(count - 1) else 0) } else { before }
}

spec fn sum_total(effects: [u64], picks: [Bool], count: Int) -> u64 {
  if count <= 0 { return 0 }
  before = sum_total(effects, picks, count - 1)
  if is_picked(picks, count - 1) { before +% (effects.get(count - 1) else 0) } else { before }
}

// The mismatch once the picked effects among the first `count` are applied.
spec fn after_picks(
  rule: Checksum,
  mismatch: u64,
  effects: [u64],
  picks: [Bool],
  count: Int,
) -> u64 {
  if rule.method is not :sum(_) { return mismatch ^ xor_total(effects, picks, count) }
  (mismatch +% sum_total(effects, picks, count)) & all_ones(rule.stored.width)
}

spec fn effect_between(rule: Checksum, before: u64, after: u64) -> u64 {
  if rule.method is :sum(_) {
    (after -% before) & all_ones(rule.stored.width)
  } else {
    after ^ before
  }
}

spec fn are_effects(effects: [u64], rule: Checksum, message: [Bool], tied: [Int]) -> Bool {
  effects.size == tied.size and every index, position in tied {
    0 <= position < message.size
      and effects[index] == effect_between(
        rule,
        mismatch_of(rule, message),
        mismatch_of(rule, message.with_item_at(position, true)),
      )
  }
}

// The message, with its first `count` tied bits taken from `other`.
spec fn partly_filled(message: [Bool], tied: [Int], other: [Bool], count: Int) -> [Bool] {
  range_list(0, message.size).map(position => {
    is_done = any index in 0..count { tied.get(index) == position }
    if is_done { other.get(position) == true } else { message[position] }
  })
}

spec fn picks_of(other: [Bool], tied: [Int]) -> [Bool] {
  tied.map(position => other.get(position) == true)
}

proof fn effects_add_up(
  rule: Checksum,
  message: [Bool],
  tied: [Int],
  effects: [u64],
  other: [Bool],
  count: Int,
) {
  require are_open(tied, message),
    are_effects(effects, rule, message, tied),
    0 <= count <= tied.size
  claim mismatch_of(rule, partly_filled(message, tied, other, count))
    == after_picks(rule, mismatch_of(rule, message), effects, picks_of(other, tied), count)

  now = partly_filled(message, tied, other, count)
  if count == 0 {
    prove now == message
    return
  }

  effects_add_up(rule, message, tied, effects, other, count - 1)
  (before, position) = (partly_filled(message, tied, other, count - 1), tied[count - 1])
  if other.get(position) != true {
    prove now == before
    return
  }

  alone = message.with_item_at(position, true)

  // The same bit is set in both pairs, so the four messages are balanced.
  prove now == before.with_item_at(position, true) and not before[position]
  checksum.mismatches_agree(rule, now, message, before, alone)
  (start, picks) = (mismatch_of(rule, message), picks_of(other, tied))
  if rule.method is :sum(_) {
    sum_moves(
      rule.stored.width,
      mismatch_of(rule, now),
      start,
      sum_total(effects, picks, count - 1),
      mismatch_of(rule, alone),
    )
  } else {
    xor_moves(
      mismatch_of(rule, now),
      start,
      xor_total(effects, picks, count - 1),
      mismatch_of(rule, alone),
    )
  }
}

proof fn answer_cancels(
  rule: Checksum,
  message: [Bool],
  tied: [Int],
  effects: [u64],
  other: [Bool],
) {
  spec mismatch = mismatch_of(rule, message)
  spec picks = picks_of(other, tied)

  require are_open(tied, message), are_effects(effects, rule, message, tied)
  require fills(other, message, tied), holds(rule, other)

  claim if rule.method is :sum(_) {
    cancels(mismatch, effects, rule.stored.width, picks)
  } else {
    xor_total(effects, picks, effects.size) == mismatch
  }

  effects_add_up(rule, message, tied, effects, other, tied.size)
  prove partly_filled(message, tied, other, tied.size) == other
  only_equals_cancel(mismatch, xor_total(effects, picks, effects.size))
}

proof fn only_equals_cancel(a: u64, b: u64) { claim ((a ^ b) == 0) == (a == b) by bits }

proof fn xor_moves(now: u64, start: u64, total: u64, alone: u64) {
  require (now ^ start) == ((start ^ total) ^ alone)
  claim now == (start ^ (total ^ (alone ^ start))) by bits
}

proof fn sum_moves(width: Width, now: u64, start: u64, total: u64, alone: u64) {
  spec ones = all_ones(width)

  require (now & ones) == now
  require ((now +% start) & ones) == ((((start +% total) & ones) +% alone) & ones)

  claim now == ((start +% (total +% ((alone -% start) & ones))) & ones)

  mask_drops_out(width, start +% total, alone)
  mask_drops_out(width, now +% start, 0 -% start)
  mask_drops_out(width, (start +% total) +% alone, 0 -% start)
  mask_drops_out(width, alone -% start, start +% total)
  prove (now +% start) +% (0 -% start) == now
  prove ((start +% total) +% alone) +% (0 -% start) == (alone -% start) +% (start +% total)
  prove start +% (total +% ((alone -% start) & ones))
    == ((alone -% start) & ones) +% (start +% total)
}

proof fn mask_drops_out(width: Width, a: u64, b: u64) {
  spec ones = all_ones(width)
  claim (((a & ones) +% b) & ones) == ((a +% b) & ones) by bits
}

// Elimination. Reducing is linear, and takes each effect with its own member to nothing. So it
// takes any combination of effects to its members, and two answers would have the same ones.

spec fn joined(a: Combination, b: Combination) -> Combination {
  Combination { value: a.value ^ b.value, members: a.members ^ b.members }
}

spec fn reduced_once(a: Combination, row: Combination) -> Combination {
  if (a.value ^ row.value) < a.value { joined(a, row) } else { a }
}

spec fn reduced_by(a: Combination, basis: [Combination]) -> Combination {
  row = basis.last() else return a
  reduced_once(reduced_by(a, basis[..basis.size - 1]), row)
}

spec fn member(index: Int) -> u64 {
  if 0 <= index < 64 { u64(1) << index } else { 0 }
}

spec fn is_spanned(effects: [u64], count: Int, basis: [Combination]) -> Bool {
  every index in 0..count {
    reduced_by(Combination { value: effects.get(index) else 0, members: member(index) }, basis)
      == Combination { value: 0, members: 0 }
  }
}

spec fn members_of(picks: [Bool], count: Int) -> u64 {
  if count <= 0 { return 0 }
  before = members_of(picks, count - 1)
  if is_picked(picks, count - 1) { before ^ member(count - 1) } else { before }
}

proof fn one_step_is_linear(a: Combination, b: Combination, row: Combination) {
  claim reduced_once(joined(a, b), row)
    == joined(reduced_once(a, row), reduced_once(b, row)) by bits
}

proof fn reducing_is_linear(a: Combination, b: Combination, basis: [Combination]) {
  claim reduced_by(joined(a, b), basis) == joined(reduced_by(a, basis), reduced_by(b, basis))

  row = basis.last() else return
  earlier = basis[..basis.size - 1]
  reducing_is_linear(a, b, earlier)
  one_step_is_linear(reduced_by(a, earlier), reduced_by(b, earlier), row)
}

proof fn zero_stays(members: u64, basis: [Combination]) {
  claim reduced_by(Combination { value: 0, members }, basis) == Combination { value: 0, members }
}

proof fn picks_reduce_to_nothing(effects: [u64], basis: [Combination], picks: [Bool], count: Int) {
  require is_spanned(effects, count, basis)
  claim reduced_by(
    Combination { value: xor_total(effects, picks, count), members: members_of(picks, count) },
    basis,
  ) == Combination { value: 0, members: 0 }

  if count <= 0 {
    zero_stays(0, basis)
    return
  }

  last = count - 1
  picks_reduce_to_nothing(effects, basis, picks, last)
  before = Combination { value: xor_total(effects, picks, last), members: members_of(picks, last) }
  reducing_is_linear(
    before,
    Combination { value: effects.get(last) else 0, members: member(last) },
    basis,
  )
}

proof fn members_are_picks(picks: [Bool], count: Int, index: Int) {
  require count <= 64, 0 <= index < 64
  claim (((members_of(picks, count) >> index) & 1) == 1)
    == (index < count and is_picked(picks, index))

  if count <= 0 { return }
  members_are_picks(picks, count - 1, index)
  member_flips_one_bit(members_of(picks, count - 1), u8(count - 1), u8(index))
}

proof fn member_flips_one_bit(members: u64, flipped: u8, index: u8) {
  require flipped < 64, index < 64
  claim ((((members ^ (u64(1) << flipped)) >> index) & 1) == 1)
    == ((((members >> index) & 1) == 1) != (index == flipped)) by bits
}

proof fn reducing_finds_the_picks(effects: [u64], basis: [Combination], picks: [Bool]) {
  spec total = Combination { value: xor_total(effects, picks, effects.size), members: 0 }

  require is_spanned(effects, effects.size, basis), effects.size <= 64

  claim every index in 0..effects.size {
    (((reduced_by(total, basis).members >> index) & 1) == 1) == is_picked(picks, index)
  }

  members = members_of(picks, effects.size)
  picks_reduce_to_nothing(effects, basis, picks, effects.size)
  zero_stays(members, basis)
  reducing_is_linear(
    Combination { value: total.value, members },
    Combination { value: 0, members },
    basis,
  )
  prove reduced_by(total, basis).members == members
  prove every index in 0..effects.size {
    (((members >> index) & 1) == 1) == is_picked(picks, index)
  } by {
    members_are_picks(picks, effects.size, index)
  }
}

// Addition. Every answer has made the choices so far, and brings the total to 0 by its others.

spec fn cancels(mismatch: u64, effects: [u64], width: Width, picks: [Bool]) -> Bool {
  picks.size == effects.size
    and ((mismatch +% sum_total(effects, picks, effects.size)) & all_ones(width)) == 0
}

spec fn change_by(step: Step, picks: [Bool]) -> Int {
  if is_picked(picks, step.index) { step.change } else { 0 }
}

spec fn are_congruent(a: Int, b: Int) -> Bool { (a - b).floor_mod(1 << 64) == 0 }

spec fn reaches_zero(total: Int, steps: [Step], picks: [Bool]) -> Bool {
  are_congruent(total + steps.sum(step => change_by(step, picks)), 0)
}

spec fn follows(chosen: [Int], steps: [Step], picks: [Bool]) -> Bool {
  (every index in chosen { is_picked(picks, index) }) and every step in steps {
    if is_picked(picks, step.index) { chosen.has(step.index) }
  }
}

proof fn top_is_additive(a: u64, b: u64, width: Width) {
  claim are_congruent(at_top(a +% b, width), at_top(a, width) + at_top(b, width))
  claim if ((a +% b) & all_ones(width)) == 0 { at_top(a +% b, width) == 0 } by bits
}

proof fn steps_add_up(effects: [u64], width: Width, steps: [Step], picks: [Bool], count: Int) {
  require 0 <= count <= steps.size, steps.size == effects.size
  require every index, step in steps {
    step.index == index and step.change == at_top(effects[index], width)
  }

  claim are_congruent(
    at_top(sum_total(effects, picks, count), width),
    steps[..count].sum(step => change_by(step, picks)),
  )

  if count == 0 { return }
  steps_add_up(effects, width, steps, picks, count - 1)
}

spec fn can_reach(total: Int, least: Int, most: Int) -> Bool {
  (-total - least).floor_mod(1 << 64) <= most - least
}

proof fn next_step(total: Int, steps: [Step], done: Int, picks: [Bool]) {
  require 0 <= done < steps.size

  spec rest = steps[done + 1..]
  spec after = total + change_by(steps[done], picks)
  spec least = rest.sum(step => min(step.change, 0))
  spec most = rest.sum(step => max(step.change, 0))

  claim if reaches_zero(total, steps[done..], picks) {
    reaches_zero(after, rest, picks) and can_reach(after, least, most)
  }

  change = rest.sum(step => change_by(step, picks))
  prove steps[done..].sum(step => change_by(step, picks)) == change_by(steps[done], picks) + change

  // Whichever of the rest an answer takes, they add no less than `least` and no more than `most`.
  prove least <= change <= most
}
