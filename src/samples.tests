// A sample layout, and a collar that sends its messages. The collar uses none of the program's
// code.
import ./layout { Layout }
import ./notation

// The collar works these out as CRCs, apart from the last two. Parity is the CRC that has one bit.
pub table Check | width: Int | poly: Int | init: Int | line: Str {
  crc16         | 16         | 0x1021    | 0xffff    | "checksum crc 16 poly 0x1021 init 0xffff"
  crc8          | 8          | 0x07      | 0         | "checksum crc 8 poly 0x07"
  crc4          | 4          | 0x3       | 0         | "checksum crc 4 poly 0x3"
  parity        | 1          | 1         | 0         | "checksum xor 1"
  xor8          | 8          | 0         | 0         | "checksum xor 8"
  sum8          | 8          | 0         | 0         | "checksum sum 8"
}

fn Check.value_for(self, binary: Str) -> Int {
  limit = 1 << @width
  var value = @init
  if self is :xor8 | :sum8 {
    for digits in binary.pad_end(binary.size.round_up(8), '0').bytes.chunks(8) {
      byte = digits.parse_digits(2) else panic("that's binary")
      value = if self is :xor8 { value ^ byte } else { (value + byte) % limit }
    }
  } else {
    for digit in binary.bytes {
      value = (value * 2 % limit) ^ (if (value * 2 >= limit) != (digit == '1') { @poly } else { 0 })
    }
  }

  value
}

pub data Collar { id: Int = 7, check: Check? = Check.crc16 }

pub fn crc16_if(has_checksum: Bool) -> Check? {
  if has_checksum { Check.crc16 } else { none }
}

pub fn Collar.layout_text(self, settings: Str = "") -> Text {
  checksum = @check?.line else ""
  """
    epoch 2026-01-01T00:00:00Z
    {settings}
    anchor fix
      field type 2 = 1
      field collar 6
      field number 8
      field minutes 21 scale 60
      field lat 25 signed scale 0.00001 missing 0x1000000
      field lon 26 signed scale 0.00001
      {checksum}
      animal collar
      identify number
      position minutes lat lon
    offset step
      field type 2 = 2
      field collar 6
      field fix 8
      field index 4
      field minutes 12 signed scale 60
      field north 12 signed scale 0.00001 missing 0x800
      field east 12 signed scale 0.00001
      {checksum}
      animal collar
      identify fix index
      from fix number=fix
      position minutes north east
    other battery
      field type 2 = 3
      field collar 6
      field day 8
      field volts 6
      {checksum}
      animal collar
      identify day
    offset trail
      field type 2 = 0
      field collar 6
      field from 8
      field t1 9 scale 60
      field n1 8 signed scale 0.0001 missing 0x80
      field e1 8 signed scale 0.0001
      field t2 9 scale 60
      field n2 8 signed scale 0.0001 missing 0x80
      field e2 8 signed scale 0.0001
      field t3 9 scale 60
      field n3 8 signed scale 0.0001 missing 0x80
      field e3 8 signed scale 0.0001
      {checksum}
      animal collar
      identify from
      from fix number=from
      position t1 n1 e1
      position t2 n2 e2
      position t3 n3 e3
    """
}

pub fn Collar.layout(self, settings: Str = "") -> Layout {
  notation.parse(@layout_text(settings)) catch e { panic("{e}") }
}

// The position is in hundred-thousandths of a degree.
pub fn Collar.fix(self, number: Int, minutes: Int, lat: Int, lon: Int) -> Text {
  @send([(2, 1), (6, @id), (8, number), (21, minutes), (25, lat), (26, lon)])
}

pub fn Collar.step(self, fix: Int, index: Int, minutes: Int, north: Int, east: Int) -> Text {
  @send([(2, 2), (6, @id), (8, fix), (4, index), (12, minutes), (12, north), (12, east)])
}

// Each of its three legs is (minutes, north, east), in ten-thousandths of a degree.
pub fn Collar.trail(self, fix: Int, legs: [(Int, Int, Int)]) -> Text {
  var fields: List<(Int, Int)> = [(2, 0), (6, @id), (8, fix)]
  for (minutes, north, east) in legs { fields.extend([(9, minutes), (8, north), (8, east)]) }
  @send(fields)
}

pub fn Collar.battery(self, day: Int, volts: Int = 36) -> Text {
  @send([(2, 3), (6, @id), (8, day), (6, volts)])
}

// Packs each (width, value), and returns hex.
fn Collar.send(self, fields: [(Int, Int)]) -> Text {
  var binary =
    fields.map(((width, value)) => value.floor_mod(1 << width).to_radix(2, width)).join("")
  if @check is some(check) { binary += check.value_for(binary).to_radix(2, check.width) }

  digits = binary.pad_end(binary.size.round_up(4), '0').bytes
    .chunks(4)
    .map(digit => (digit.parse_digits(2) else panic("that's binary")).hex(1))
  digits.join("").upper_ascii()
}

pub fn flip(hex: Str, positions: [Int]) -> Text {
  var digits = hex.bytes.map(digit => digit.to_digit(16) else panic("that's hex"))
  for position in positions { digits[position / 4] ^= 8 >> (position % 4) }
  digits.map(digit => Int(digit).hex(1)).join("").upper_ascii()
}

pub fn as_lines(texts: [Text]) -> List<List<u8>> { texts.map(text => copy text.bytes) }

pub fn heard_on(day: Int, hex: Str) -> Text { "2026-01-{day.zero_pad(2)}T00:00:00Z {hex}" }
