// The checksums again, for claims. That they are the ones in the catalogs is only tested.
part of checksum

pub spec fn holds(rule: Checksum, message: [Bool]) -> Bool { mismatch_of(rule, message) == 0 }

pub spec fn mismatch_of(rule: Checksum, message: [Bool]) -> u64 {
  computed = total_of(rule, covered_bits(rule, message))
  stored = word_at(message, rule.stored.start, rule.stored.width) ^ rule.xorout
  if rule.method is :sum(_) {
    (computed -% stored) & all_ones(rule.stored.width)
  } else {
    computed ^ stored
  }
}

// Whether it's a CRC whose period is over 64 bits.
pub spec fn is_long_crc(rule: Checksum) -> Bool {
  rule.method is :crc(poly, _)
    and every gap in 1..=64 { register_after([], rule.stored.width, poly, 1, gap) != 1 }
}

spec fn covered_bits(rule: Checksum, message: [Bool]) -> [Bool] {
  rule.covered.map(position => message.get(position) == true)
}

spec fn total_of(rule: Checksum, input: [Bool]) -> u64 {
  width = rule.stored.width
  total = match rule.method {
    :crc(poly, false) => register_after(input, width, poly, rule.init, input.size)
    :crc(poly, true) =>
      mirrored(register_after(reflected(input), width, poly, rule.init, input.size), width)
    :xor(word) => words_total(input, word, false, rule.init, input.size.ceil_div(word))
    :sum(word) => words_total(input, word, true, rule.init, input.size.ceil_div(word))
  }

  total & all_ones(width)
}

spec fn mirrored(register: u64, width: Width) -> u64 { register.reverse_bits() >> (64 - width) }

spec fn reflected(input: [Bool]) -> [Bool] {
  range_list(0, input.size).map(at => input.get(at / 8 * 8 + 7 - at % 8) == true)
}

spec fn register_after(input: [Bool], width: Width, poly: u64, init: u64, count: Int) -> u64 {
  if count <= 0 { return init }
  crc_step(
    register_after(input, width, poly, init, count - 1),
    input.get(count - 1) == true,
    width,
    poly,
  )
}

spec fn crc_step(register: u64, bit: Bool, width: Width, poly: u64) -> u64 {
  is_carried = (((register >> (width - 1)) & 1) == 1) != bit
  ((register <<% 1) ^ (if is_carried { poly } else { 0 })) & all_ones(width)
}

spec fn words_total(input: [Bool], word: Width, is_sum: Bool, init: u64, count: Int) -> u64 {
  if count <= 0 { return init }
  before = words_total(input, word, is_sum, init, count - 1)
  value = padded_word(input, (count - 1) * word, word)
  if is_sum { before +% value } else { before ^ value }
}

spec fn padded_word(input: [Bool], start: Int, word: Width) -> u64 {
  width = max(1, min(word, input.size - start))
  word_at(input, start, width) <<% (word - width)
}
