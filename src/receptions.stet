// Reads the lines of a receptions file.
import ./bits { Bits }

// One copy of a message as it was received, with any padding.
pub data Reception { bits: Bits }

pub data Input { receptions: List<Reception> = [], unreadable: List<List<u8>> = [] }

pub fn parse(lines: [List<u8>]) -> Input {
  var input = Input {}
  for line in lines {
    // Files that were joined into one can have a byte-order mark on any line.
    content = (line.strip_prefix("\u{feff}") else line).cut('#').0.trim()
    if content.is_empty() { continue }
    if parse_reception(content) is some(reception) {
      input.receptions.push(reception)
    } else {
      input.unreadable.push(content)
    }
  }

  input
}

fn parse_reception(content: [u8]) -> Reception? {
  var received = Bits()
  for word in content.words() { received.extend(try bits.from_hex(word)) }
  Reception { bits: received }
}

test "a line holds hex, with or without spaces" {
  input = parse(["a1 F", "", " # a comment", "\u{feff}A1f # another", "A1G"].map(s => copy s.bytes))
  expect input.receptions.map(reception => bits.to_hex(reception.bits)) == ["A1F", "A1F"]
  expect input.unreadable == [copy "A1G".bytes]
}
