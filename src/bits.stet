// Strings of bits, in the order in which they were sent: the highest bit of each byte comes first.

pub type Bits = List<Bool>

// The width of a number in a message.
pub type Width = Int where 1 <= it <= 64

// Where a number is in a message.
pub data Span { start: Size, width: Width }

pub fn Span.end(self) -> Int { @start + @width }

pub fn Span.positions(self) -> List<Int> { List.filled_by(@width, index => @start + index) }

// The number that `width` bits spell in binary, highest bit first.
pub spec fn number_at(bits: [Bool], start: Int, width: Int) -> Int {
  claim 0 <= result < (1 << max(width, 0))

  if width <= 0 { return 0 }
  2 * number_at(bits, start, width - 1) + Int(bits.get(start + width - 1) == true)
}

pub proof fn same_bits_same_number(first: [Bool], second: [Bool], start: Int, width: Int) {
  require every position in start..start + width { first.get(position) == second.get(position) }
  claim number_at(first, start, width) == number_at(second, start, width)
}

// The same, as a machine word, which suits proofs about checksums.
pub spec fn word_at(bits: [Bool], start: Int, width: Int) -> u64 {
  if width <= 0 { return 0 }
  (word_at(bits, start, width - 1) <<% 1) | u64(Int(bits.get(start + width - 1) == true))
}

pub fn Span.read(self, bits: [Bool]) -> u64 {
  claim result == word_at(bits, @start, @width)
  claim result == number_at(bits, @start, @width)

  var number: u64 = 0
  for done, bit in bits[@start..@end()] {
    invariant number == number_at(bits, @start, done) and number == word_at(bits, @start, done)

    number = (number <<% 1) | u64(Int(bit))
  }

  number
}

// Returns the largest number that fits in `width` bits.
pub fn all_ones(width: Width) -> u64 { u64.max_value() >> (64 - width) }

pub spec fn differences(message: [Bool], received: [Bool]) -> Int {
  range_list(0, message.size).count(position => message.get(position) != received.get(position))
}

// Counts the bits of `message` that `received` has wrong. `received` may end with padding.
pub fn distance(message: [Bool], received: [Bool]) -> Int {
  require message.size <= received.size
  claim result == differences(message, received)

  var count = 0
  for position, bit in message { count += Int(bit != received[position]) }
  count
}

pub fn from_hex(digits: [u8]) -> Bits? {
  var bits = Bits()
  for digit in digits {
    value = try digit.to_digit(16)
    for shift in reverse 0..4 { bits.push(((value >> shift) & 1) == 1) }
  }

  bits
}

// Fills the last digit with zeros.
pub fn to_hex(bits: [Bool]) -> Text {
  var text = ""
  for chunk in bits.chunks(4) {
    value = Span { start: 0, width: chunk.size }.read(chunk) << (4 - chunk.size)
    text.push("0123456789ABCDEF"[Int(value)])
  }

  text
}

expect from_hex("a1") == [true, false, true, false, false, false, false, true]
expect from_hex("0x") is none
expect to_hex([true, false, true, false, true]) == "A8"

test "a number can start and end inside a byte" {
  bits = from_hex("0FFFFFFFFFFFFFFFF5") else panic("that's hex")
  expect Span { start: 2, width: 5 }.read(bits) == 7
  expect Span { start: 4, width: 64 }.read(bits) == all_ones(64)
  expect Span { start: 67, width: 4 }.read(bits) == 0b1010
}

test "hex reads back" (bits: Bits) {
  read_back = from_hex(to_hex(bits)) else panic("that's hex")
  expect read_back[..bits.size] == bits and read_back.size == bits.size.round_up(4)
}
