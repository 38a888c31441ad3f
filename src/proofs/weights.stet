// Proves what setting a bit adds to a sum's mismatch.
part of checksum

pub spec fn gain_in(rule: Checksum, message: [Bool], position: Int) -> u64 {
  if not (0 <= position < message.size) { return 0 }
  after = mismatch_of(rule, message.with_item_at(position, true))
  (after -% mismatch_of(rule, message)) & all_ones(rule.stored.width)
}

// What the bit at `position` is worth in a word.
spec fn place_value(position: Int, start: Int, width: Int) -> u64 {
  column = start + width - 1 - position
  if start <= position and 0 <= column < 64 { u64(1) << column } else { 0 }
}

// `at` is where the position is among the covered ones, if it's there.
spec fn covered_weight(rule: Checksum, word: Width, position: Int, at: Int) -> u64 {
  if rule.covered.get(at) == position { place_value(at % word, 0, word) } else { 0 }
}

spec fn stored_weight(rule: Checksum, position: Int) -> u64 {
  bit = place_value(position, rule.stored.start, rule.stored.width)
  if (rule.xorout & bit) == 0 { 0 -% bit } else { bit }
}

proof fn is_only_place(covered: [Int], position: Int, at: Int) {
  require every i in 1..covered.size { covered[i - 1] < covered[i] }
  require 0 <= at <= covered.size
  require at == 0 or covered[at - 1] < position
  require at == covered.size or covered[at] >= position
  claim every i, other in covered {
    if other == position { i == at }
  }
}

proof fn word_gains(bits: [Bool], position: Int, start: Int, width: Int) {
  spec bit = place_value(position, start, width)

  require bits.get(position) == false, width <= 64

  claim (word_at(bits, start, width) & bit) == 0
  claim word_at(bits.with_item_at(position, true), start, width)
    == (word_at(bits, start, width) | bit)

  if width <= 0 { return }
  word_gains(bits, position, start, width - 1)
  earlier = place_value(position, start, width - 1)
  is_last = position == start + width - 1
  prove bit == ((earlier <<% 1) | u64(Int(is_last)))
  next_bit_gains(
    word_at(bits, start, width - 1),
    earlier,
    bits.get(start + width - 1) == true,
    is_last,
  )
}

proof fn next_bit_gains(word: u64, bit: u64, last: Bool, is_set: Bool) {
  spec longer = (word <<% 1) | u64(Int(last))
  spec moved = (bit <<% 1) | u64(Int(is_set))

  require (word & bit) == 0, not (last and is_set)

  claim (longer & moved) == 0 by bits
  claim (((word | bit) <<% 1) | u64(Int(last or is_set))) == (longer | moved) by bits
}

proof fn padding_keeps_gain(word: u64, bit: u64, place: Width) {
  require (word & bit) == 0
  claim ((word | bit) <<% (place - 1)) == (word <<% (place - 1)) +% (bit <<% (place - 1)) by bits
}

proof fn shifts_add(first: u8, second: u8) {
  require first < 64, second < 64, first + second < 64
  claim ((u64(1) << first) <<% second) == (u64(1) << (first + second)) by bits
}

proof fn padded_word_gains(input: [Bool], at: Int, start: Int, word: Width) {
  require input.get(at) == false
  claim padded_word(input.with_item_at(at, true), start, word)
    == padded_word(input, start, word) +% place_value(at, start, word)

  width = max(1, min(word, input.size - start))
  word_gains(input, at, start, width)
  padding_keeps_gain(word_at(input, start, width), place_value(at, start, width), 1 + word - width)
  if start <= at < start + width { shifts_add(u8(start + width - 1 - at), u8(word - width)) }
}

proof fn total_gains(input: [Bool], at: Int, word: Width, init: u64, count: Int) {
  require input.get(at) == false
  claim words_total(input.with_item_at(at, true), word, true, init, count)
    == words_total(input, word, true, init, count)
      +% (if at / word < count { place_value(at % word, 0, word) } else { 0 })

  if count <= 0 { return }
  total_gains(input, at, word, init, count - 1)
  padded_word_gains(input, at, (count - 1) * word, word)
  prove place_value(at, (count - 1) * word, word)
    == if at / word == count - 1 { place_value(at % word, 0, word) } else { 0 }
}

proof fn stored_gains(stored: u64, xorout: u64, column: u8) {
  spec bit = u64(1) <<% (column % 64)

  require (stored & bit) == 0

  claim (stored ^ xorout) -% ((stored | bit) ^ xorout)
    == (if (xorout & bit) == 0 { 0 -% bit } else { bit }) by bits
}

proof fn gains_add_up(width: Width, total: u64, gain: u64, stored: u64, after: u64) {
  spec ones = all_ones(width)

  claim ((((((total +% gain) & ones) -% after) & ones) -% (((total & ones) -% stored) & ones))
      & ones)
    == ((gain +% (stored -% after)) & ones)
}

proof fn sum_gains(rule: Checksum, word: Width, message: [Bool], position: Int, at: Int) {
  spec changed = message.with_item_at(position, true)
  spec ones = all_ones(rule.stored.width)

  require rule.method == :sum(word), message.get(position) == false
  require every i, other in rule.covered {
    if other == position { i == at }
  }

  claim gain_in(rule, message, position)
    == ((covered_weight(rule, word, position, at) +% stored_weight(rule, position)) & ones)

  input = covered_bits(rule, message)
  count = input.size.ceil_div(word)
  (total, gain) =
    (words_total(input, word, true, rule.init, count), covered_weight(rule, word, position, at))
  if rule.covered.get(at) == position {
    prove covered_bits(rule, changed) == input.with_item_at(at, true)
    total_gains(input, at, word, rule.init, count)
    prove at / word < count
  } else {
    prove covered_bits(rule, changed) == input
  }

  prove total_of(rule, covered_bits(rule, changed)) == ((total +% gain) & ones)
  (start, width) = (rule.stored.start, rule.stored.width)
  (stored, bit) = (word_at(message, start, width), place_value(position, start, width))
  word_gains(message, position, start, width)
  if start <= position < start + width {
    stored_gains(stored, rule.xorout, u8(start + width - 1 - position))
  }

  gains_add_up(width, total, gain, stored ^ rule.xorout, (stored | bit) ^ rule.xorout)
}
