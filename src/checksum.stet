// The checksums that a layout can declare.
import ./bits { Span, Width, all_ones }

pub type Method = crc(poly: u64, is_reflected: Bool) | xor(word: Width) | sum(word: Width)

pub data Checksum {
  stored: Span,
  covered: List<Int>,  // the positions that are checked, in order, and none of them in `stored`
  method: Method,
  init: u64 = 0,
  xorout: u64 = 0,
}

pub fn Checksum.passes(self, message: [Bool]) -> Bool { @mismatch(message) == 0 }

// Returns the checksum that the message should hold.
pub fn Checksum.compute(self, message: [Bool]) -> u64 { @before_xorout(message) ^ @xorout }

// How far the stored checksum is from the right one. Flipping a bit always has the same effect on
// this, whatever the other bits are. For a sum the effects add up, and otherwise they combine by
// exclusive or.
pub fn Checksum.mismatch(self, message: [Bool]) -> u64 {
  computed = @before_xorout(message)
  stored = @stored.read(message) ^ @xorout
  match @method {
    :crc(_, _) | :xor(_) => computed ^ stored
    :sum(_) => (computed -% stored) & all_ones(@stored.width)
  }
}

fn Checksum.before_xorout(self, message: [Bool]) -> u64 {
  input = @covered.map(position => message[position])
  width = @stored.width
  var total = @init
  match @method {
    :crc(poly, false) => total = crc(input, width, poly, @init)
    :crc(poly, true) => {
      low_bits_first = input.chunks(8).list().flat_map(byte => byte.reversed())
      total = crc(low_bits_first, width, poly, @init).reverse_bits() >> (64 - width)
    }
    :xor(word) => for chunk in input.chunks(word) { total ^= word_value(chunk, word) }
    :sum(word) => for chunk in input.chunks(word) { total = total +% word_value(chunk, word) }
  }

  total & all_ones(width)
}

// A last word that is cut short is filled with zeros.
fn word_value(chunk: [Bool], word: Width) -> u64 {
  Span { start: 0, width: chunk.size }.read(chunk) << (word - chunk.size)
}

fn crc(input: [Bool], width: Width, poly: u64, init: u64) -> u64 {
  var register = init
  for bit in input {
    feedback = ((register >> (width - 1)) & 1) ^ u64(Int(bit))
    register = ((register <<% 1) ^ (poly * feedback)) & all_ones(width)
  }

  register
}
