// The checksums that a layout can declare.
import ./bits { Span, Width, all_ones, word_at }

part checksum_rules, proofs/checksum, proofs/weights

pub type Method = crc(poly: u64, is_reflected: Bool) | xor(word: Width) | sum(word: Width)

pub data Checksum {
  stored: Span,
  covered: List<Int>,  // the positions that are checked, in order, and none of them in `stored`
  method: Method,
  init: u64 = 0,
  xorout: u64 = 0,
} where every at in 1..covered.size { covered[at - 1] < covered[at] }

pub fn Checksum.passes(self, message: [Bool]) -> Bool {
  claim result == holds(self, message)

  @mismatch(message) == 0
}

// Returns the checksum that the message should hold.
pub fn Checksum.compute(self, message: [Bool]) -> u64 { @before_xorout(message) ^ @xorout }

// How far the stored checksum is from the right one. Flipping a bit always has the same effect on
// this, whatever the other bits are. For a sum the effects add up, and otherwise they combine by
// exclusive or.
pub fn Checksum.mismatch(self, message: [Bool]) -> u64 {
  claim result == mismatch_of(self, message)

  computed = @before_xorout(message)
  stored = @stored.read(message) ^ @xorout
  match @method {
    :crc(_, _) | :xor(_) => computed ^ stored
    :sum(_) => (computed -% stored) & all_ones(@stored.width)
  }
}

// What setting a bit adds to a sum's mismatch, which only depends on the bit's column.
pub fn Checksum.weight(self, word: Width, position: Size) -> u64 {
  proved require @method == :sum(word)
  claim every message: List<Bool> {
    if message.get(position) == false { result == gain_in(self, message, position) }
  }

  var weight: u64 = 0
  at = @covered.partition_point(other => other < position)
  if @covered.get(at) == position { weight = u64(1) << (word - 1 - at % word) }
  if @stored.start <= position < @stored.end() {
    bit = u64(1) << (@stored.end() - 1 - position)
    weight = if (@xorout & bit) == 0 { weight -% bit } else { weight +% bit }
  }

  proof is_only_place(@covered, position, at)
  prove weight == covered_weight(self, word, position, at) +% stored_weight(self, position)
  prove every message: List<Bool> {
    if message.get(position) == false {
      (weight & all_ones(@stored.width)) == gain_in(self, message, position)
    }
  } by {
    if message.get(position) == false { sum_gains(self, word, message, position, at) }
  }

  weight & all_ones(@stored.width)
}

// Whether it's a CRC that catches any two flipped bits that are up to 64 apart, and so misses few
// pairs in a message of any length. In a sum or an exclusive or, bits in one column can cancel.
pub fn Checksum.catches_pairs(self) -> Bool {
  claim result == is_long_crc(self)

  :crc(poly, _) = @method else return false

  // A flipped bit's effect repeats when the register comes back to where it started.
  var register: u64 = 1
  for gap in 0..64 {
    register = crc([false], @stored.width, poly, register)
    prove register == register_after([], @stored.width, poly, 1, gap + 1)
    if register == 1 { return false }
  }

  true
}

fn Checksum.before_xorout(self, message: [Bool]) -> u64 {
  claim result == total_of(self, covered_bits(self, message))

  input = @covered.map(position => message[position])
  width = @stored.width
  total = match @method {
    :crc(poly, false) => crc(input, width, poly, @init)
    :crc(poly, true) => mirror(crc(low_bits_first(input), width, poly, @init), width)
    :xor(word) => combine_words(input, word, false, @init)
    :sum(word) => combine_words(input, word, true, @init)
  }

  total & all_ones(width)
}

fn mirror(register: u64, width: Width) -> u64 {
  claim result == mirrored(register, width)

  register.reverse_bits() >> (64 - width)
}

// The layout only allows `reflect` over whole bytes.
fn low_bits_first(input: [Bool]) -> List<Bool> {
  claim result == reflected(input)

  List.filled_by(input.size, at => input[at / 8 * 8 + 7 - at % 8])
}

// A last word that is cut short is filled with zeros.
fn combine_words(input: [Bool], word: Width, is_sum: Bool, init: u64) -> u64 {
  claim result == words_total(input, word, is_sum, init, input.size.ceil_div(word))

  var total = init
  for index in 0..input.size.ceil_div(word) {
    start = index * word
    width = min(word, input.size - start)
    value = Span { start, width }.read(input) <<% (word - width)
    total = if is_sum { total +% value } else { total ^ value }
  }

  total
}

fn crc(input: [Bool], width: Width, poly: u64, init: u64) -> u64 {
  claim result == register_after(input, width, poly, init, input.size)

  var register = init
  for done, bit in input {
    invariant register == register_after(input, width, poly, init, done)

    feedback = ((register >> (width - 1)) & 1) ^ u64(Int(bit))
    register = ((register <<% 1) ^ (poly * feedback)) & all_ones(width)
  }

  register
}
