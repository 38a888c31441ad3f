import ./bits { Bits, from_hex }

// Gives the message its checksum. If that comes last, the message may end before it.
pub fn sealed(take message: Bits, checksum: Checksum) -> Bits {
  message.grow_to(checksum.stored.end(), false)
  value = checksum.compute(message)
  for position in checksum.stored.positions() {
    message[position] = ((value >> (checksum.stored.end() - 1 - position)) & 1) == 1
  }

  message
}

// Catalogs of CRCs give each one's value for the text 123456789.
fn check_value(width: Width, method: Method, init: u64 = 0, xorout: u64 = 0) -> u64 {
  message = from_hex("313233343536373839") else panic("that's hex")
  covered = List.filled_by(72, position => position)
  Checksum { stored: Span { start: 72, width }, covered, method, init, xorout }.compute(message)
}

test "CRCs have their published check values" {
  expect check_value(3, :crc(0x3, false), xorout: 0x7) == 0x4    // CRC-3/GSM
  expect check_value(5, :crc(0x05, true), 0x1f, 0x1f) == 0x19    // CRC-5/USB
  expect check_value(8, :crc(0x07, false)) == 0xf4               // CRC-8/SMBUS
  expect check_value(8, :crc(0x31, true)) == 0xa1                // CRC-8/MAXIM-DOW
  expect check_value(16, :crc(0x1021, false), 0xffff) == 0x29b1  // CRC-16/IBM-3740
  expect check_value(16, :crc(0x1021, true), 0xb2aa) == 0x63d0   // CRC-16/RIELLO
  expect check_value(32, :crc(0x04c11db7, true), 0xffffffff, 0xffffffff) == 0xcbf43926
  expect check_value(64, :crc(0x42f0e1eba9ea3693, false)) == 0x6c40df5f0b497347  // CRC-64/ECMA-182
}

test "sums, exclusive ors and parity have the values that are worked out by hand" {
  expect check_value(8, :sum(8)) == 0xdd
  expect check_value(16, :sum(8)) == 0x01dd
  expect check_value(16, :sum(16)) == 0x09d4          // The last word is 0x3900.
  expect check_value(8, :sum(8), 0xff, 0xff) == 0x23  // This one makes the bytes add up to 0.
  expect check_value(8, :xor(8)) == 0x31
  expect check_value(1, :xor(1)) == 1
}

test "a message passes until any one bit is flipped" {
  (method, hex) =
    each((Method.crc(0x07, false), "313272"), (Method.xor(8), "313203"), (Method.sum(8), "313263"))
  covered = List.filled_by(16, position => position)
  checksum = Checksum { stored: Span { start: 16, width: 8 }, covered, method }
  var message = from_hex(hex) else panic("that's hex")
  expect checksum.passes(message)

  position = each(0..24)
  message[position] = not message[position]
  expect not checksum.passes(message)
}
