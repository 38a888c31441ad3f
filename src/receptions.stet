// Reads the lines of a receptions file.
import time
import ./bits { Bits }

// One copy of a message as it was received, with any padding. Either every reception has a
// time or none has, since times are only kept when the layout has a window.
pub data Reception { bits: Bits, heard: Moment? }

pub data Input { receptions: List<Reception> = [], unreadable: List<List<u8>> = [] }

// Whether the line has only spaces before any comment, apart from a byte-order mark.
pub spec fn is_blank(line: [u8]) -> Bool {
  rest = if appears_at(line, "\u{feff}".bytes, 0) { line[3..] } else { line }
  every byte in rest[..rest.find_where(byte => byte == '#') else rest.size] { byte.is_space() }
}

pub fn parse(lines: [List<u8>], needs_times: Bool) -> Input {
  claim result.receptions.size + result.unreadable.size == lines.count(line => not is_blank(line))

  var input = Input {}
  for line in lines {
    content = content_of(line)
    if content.is_empty() { continue }
    if parse_reception(content, needs_times) is some(reception) {
      input.receptions.push(reception)
    } else {
      input.unreadable.push(content)
    }
  }

  input
}

// Files that were joined into one can have a byte-order mark on any line.
fn content_of(line: [u8]) -> [u8] {
  claim result.is_empty() == is_blank(line)

  (line.strip_prefix("\u{feff}") else line).cut('#').0.trim()
}

fn parse_reception(content: [u8], needs_times: Bool) -> Reception? {
  words = content.words().list()
  heard = time.parse(try words.first())
  if needs_times and heard is none { return none }

  var received = Bits()
  for word in words[Int(heard is not none)..] { received.extend(try bits.from_hex(word)) }
  if received.is_empty() { return none }
  Reception { bits: received, heard: if needs_times { heard } else { none } }
}

test "a line holds hex, with or without spaces" {
  lines = ["a1 F", "", " # a comment", "\u{feff}A1f # another", "A1G"]
  input = parse(lines.map(s => copy s.bytes), false)
  expect input.receptions.map(reception => bits.to_hex(reception.bits)) == ["A1F", "A1F"]
  expect input.unreadable == [copy "A1G".bytes]
}

test "a line may begin with a time, and has to if times are needed" {
  lines = ["1970-01-01T02:00:00+01:00 A1", "A1", "1970-01-01T00:00:00Z"].map(s => copy s.bytes)
  expect parse(lines, false).receptions.map(reception => reception.heard) == [none, none]
  expect parse(lines, true).receptions.map(reception => reception.heard) == [Moment.epoch() + 1h]
  expect parse(lines, true).unreadable.size == 2
}
