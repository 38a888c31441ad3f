// Proves that setting a bit has a fixed effect on a checksum's mismatch, whatever the other bits
// are. That is what lets a tie be broken without trying every answer.
part of checksum

// Four messages are balanced if, at each position, a and b have as many ones as c and d do.
pub spec fn are_balanced(a: [Bool], b: [Bool], c: [Bool], d: [Bool]) -> Bool {
  [b.size, c.size, d.size] == [a.size, a.size, a.size]
    and every at in 0..a.size { Int(a[at]) + Int(b[at]) == Int(c[at]) + Int(d[at]) }
}

spec fn are_balanced_words(a: u64, b: u64, c: u64, d: u64) -> Bool {
  (a ^ b) == (c ^ d) and (a & b) == (c & d)
}

// Whether a and b come to the same as c and d, when they are combined as this checksum's effects
// are.
pub spec fn agree(rule: Checksum, a: u64, b: u64, c: u64, d: u64) -> Bool {
  ones = all_ones(rule.stored.width)
  if rule.method is :sum(_) { ((a +% b) & ones) == ((c +% d) & ones) } else { (a ^ b) == (c ^ d) }
}

pub proof fn mismatches_agree(rule: Checksum, a: [Bool], b: [Bool], c: [Bool], d: [Bool]) {
  require are_balanced(a, b, c, d)
  claim agree(
    rule,
    mismatch_of(rule, a),
    mismatch_of(rule, b),
    mismatch_of(rule, c),
    mismatch_of(rule, d),
  )

  (start, width, key) = (rule.stored.start, rule.stored.width, rule.xorout)
  (p, q) = (covered_bits(rule, a), covered_bits(rule, b))
  (r, s) = (covered_bits(rule, c), covered_bits(rule, d))
  totals_agree(rule, p, q, r, s)

  (w, x) = (word_at(a, start, width), word_at(b, start, width))
  (y, z) = (word_at(c, start, width), word_at(d, start, width))
  words_balance(a, b, c, d, start, width)
  totals = [total_of(rule, p), total_of(rule, q), total_of(rule, r), total_of(rule, s)]
  differences_agree(width, totals, [w ^ key, x ^ key, y ^ key, z ^ key])
}

proof fn differences_agree(width: Width, totals: [u64; 4], stored: [u64; 4]) {
  spec ones = all_ones(width)
  spec a = totals[0]
  spec b = totals[1]
  spec c = totals[2]
  spec d = totals[3]
  spec w = stored[0]
  spec x = stored[1]
  spec y = stored[2]
  spec z = stored[3]

  require are_balanced_words(stored[0], stored[1], stored[2], stored[3])

  claim if (a ^ b) == (c ^ d) { ((a ^ w) ^ (b ^ x)) == ((c ^ y) ^ (d ^ z)) } by bits
  claim if ((a +% b) & ones) == ((c +% d) & ones) {
    ((((a -% w) & ones) +% ((b -% x) & ones)) & ones)
      == ((((c -% y) & ones) +% ((d -% z) & ones)) & ones)
  }

  balanced_words_add_up(w, x, y, z)
  masks_drop_out(width, a -% w, b -% x)
  masks_drop_out(width, c -% y, d -% z)
  masks_drop_out(width, a +% b, 0 -% (w +% x))
  masks_drop_out(width, c +% d, 0 -% (w +% x))
  prove (a -% w) +% (b -% x) == (a +% b) +% (0 -% (w +% x))
  prove (c -% y) +% (d -% z) == (c +% d) +% (0 -% (w +% x))
}

pub proof fn masks_drop_out(width: Width, a: u64, b: u64) {
  spec ones = all_ones(width)
  claim (((a & ones) +% (b & ones)) & ones) == ((a +% b) & ones) by bits
}

proof fn totals_agree(rule: Checksum, a: [Bool], b: [Bool], c: [Bool], d: [Bool]) {
  require are_balanced(a, b, c, d)
  claim agree(rule, total_of(rule, a), total_of(rule, b), total_of(rule, c), total_of(rule, d))

  (width, init, size) = (rule.stored.width, rule.init, a.size)
  match rule.method {
    :crc(poly, is_reflected) => {
      (p, q) = if is_reflected { (reflected(a), reflected(b)) } else { (a, b) }
      (r, s) = if is_reflected { (reflected(c), reflected(d)) } else { (c, d) }
      registers_agree(p, q, r, s, width, poly, init, size)
      (w, x) =
        (register_after(p, width, poly, init, size), register_after(q, width, poly, init, size))
      (y, z) =
        (register_after(r, width, poly, init, size), register_after(s, width, poly, init, size))
      endings_agree(w, x, y, z, width)
    }
    :xor(word) | :sum(word) => {
      (is_sum, count) = (rule.method is :sum(_), size.ceil_div(word))
      word_totals_agree(a, b, c, d, word, is_sum, init, count)
      (w, x) =
        (words_total(a, word, is_sum, init, count), words_total(b, word, is_sum, init, count))
      (y, z) =
        (words_total(c, word, is_sum, init, count), words_total(d, word, is_sum, init, count))
      masks_drop_out(width, w, x)
      masks_drop_out(width, y, z)
      if not is_sum { endings_agree(w, x, y, z, width) }
    }
  }
}

proof fn endings_agree(a: u64, b: u64, c: u64, d: u64, width: Width) {
  spec ones = all_ones(width)

  require (a ^ b) == (c ^ d)

  claim ((a & ones) ^ (b & ones)) == ((c & ones) ^ (d & ones)) by bits
  claim ((mirrored(a, width) & ones) ^ (mirrored(b, width) & ones))
    == ((mirrored(c, width) & ones) ^ (mirrored(d, width) & ones)) by bits
}

proof fn registers_agree(
  a: [Bool],
  b: [Bool],
  c: [Bool],
  d: [Bool],
  width: Width,
  poly: u64,
  init: u64,
  count: Int,
) {
  require are_balanced(a, b, c, d)
  claim (register_after(a, width, poly, init, count) ^ register_after(b, width, poly, init, count))
    == (register_after(c, width, poly, init, count) ^ register_after(d, width, poly, init, count))

  if count <= 0 { return }
  at = count - 1
  registers_agree(a, b, c, d, width, poly, init, at)
  (w, x) = (register_after(a, width, poly, init, at), register_after(b, width, poly, init, at))
  (y, z) = (register_after(c, width, poly, init, at), register_after(d, width, poly, init, at))
  steps_combine(w, x, a.get(at) == true, b.get(at) == true, width, poly)
  steps_combine(y, z, c.get(at) == true, d.get(at) == true, width, poly)
}

proof fn steps_combine(a: u64, b: u64, a_bit: Bool, b_bit: Bool, width: Width, poly: u64) {
  claim (crc_step(a, a_bit, width, poly) ^ crc_step(b, b_bit, width, poly))
    == crc_step(a ^ b, a_bit != b_bit, width, poly) by bits
}

proof fn word_totals_agree(
  a: [Bool],
  b: [Bool],
  c: [Bool],
  d: [Bool],
  word: Width,
  is_sum: Bool,
  init: u64,
  count: Int,
) {
  spec w = words_total(a, word, is_sum, init, count)
  spec x = words_total(b, word, is_sum, init, count)
  spec y = words_total(c, word, is_sum, init, count)
  spec z = words_total(d, word, is_sum, init, count)

  require are_balanced(a, b, c, d)

  claim if is_sum { w +% x == y +% z } else { (w ^ x) == (y ^ z) }

  if count <= 0 { return }
  word_totals_agree(a, b, c, d, word, is_sum, init, count - 1)
  start = (count - 1) * word
  width = max(1, min(word, a.size - start))
  words_balance(a, b, c, d, start, width)
  shifts_balance(
    word_at(a, start, width),
    word_at(b, start, width),
    word_at(c, start, width),
    word_at(d, start, width),
    1 + word - width,
  )
  (p, q) = (padded_word(a, start, word), padded_word(b, start, word))
  (r, s) = (padded_word(c, start, word), padded_word(d, start, word))
  balanced_words_add_up(p, q, r, s)
  last = count - 1
  pairs_regroup(
    words_total(a, word, is_sum, init, last),
    words_total(b, word, is_sum, init, last),
    p,
    q,
  )
  pairs_regroup(
    words_total(c, word, is_sum, init, last),
    words_total(d, word, is_sum, init, last),
    r,
    s,
  )
}

proof fn pairs_regroup(a: u64, b: u64, c: u64, d: u64) {
  claim ((a ^ c) ^ (b ^ d)) == ((a ^ b) ^ (c ^ d)) by bits
}

proof fn words_balance(a: [Bool], b: [Bool], c: [Bool], d: [Bool], start: Int, width: Int) {
  require are_balanced(a, b, c, d)
  claim are_balanced_words(
    word_at(a, start, width),
    word_at(b, start, width),
    word_at(c, start, width),
    word_at(d, start, width),
  )

  if width <= 0 { return }
  (shorter, at) = (width - 1, start + width - 1)
  words_balance(a, b, c, d, start, shorter)
  next_bits_balance(
    word_at(a, start, shorter),
    word_at(b, start, shorter),
    word_at(c, start, shorter),
    word_at(d, start, shorter),
    a.get(at) == true,
    b.get(at) == true,
    c.get(at) == true,
    d.get(at) == true,
  )
}

proof fn next_bits_balance(a: u64, b: u64, c: u64, d: u64, p: Bool, q: Bool, r: Bool, s: Bool) {
  require are_balanced_words(a, b, c, d), Int(p) + Int(q) == Int(r) + Int(s)
  claim are_balanced_words(
    (a <<% 1) | u64(Int(p)),
    (b <<% 1) | u64(Int(q)),
    (c <<% 1) | u64(Int(r)),
    (d <<% 1) | u64(Int(s)),
  ) by bits
}

// Each word's lowest bit is moved to this place, counting from 1.
proof fn shifts_balance(a: u64, b: u64, c: u64, d: u64, place: Width) {
  spec shift = place - 1

  require are_balanced_words(a, b, c, d)

  claim are_balanced_words(a <<% shift, b <<% shift, c <<% shift, d <<% shift) by bits
}

proof fn balanced_words_add_up(a: u64, b: u64, c: u64, d: u64) {
  require are_balanced_words(a, b, c, d)
  claim a +% b == c +% d by bits
}
