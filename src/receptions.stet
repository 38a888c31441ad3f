// Reads the lines of a receptions file.
import time { Timestamp }
import ./bits { Bits }

part proofs/receptions

// One copy of a message as it was received, with any padding, and the time on its line.
pub data Reception { bits: Bits, time: Timestamp? }

// Its time to the microsecond, which is what a window is measured against.
pub fn Reception.heard(self) -> Moment? { @time?.moment() }

pub data Input {
  receptions: List<Reception>,
  repeated: Size,  // how many lines had the time and digits of another, which was kept
  unreadable: List<List<u8>>,
}

// A line's hex digits, in capitals and without spaces.
type Digits = List<u8>
type TimedLine = (Timestamp, Digits)

// What each line that isn't blank holds, repeats and all.
data Lines {
  timed: List<TimedLine> = [],
  untimed: List<Digits> = [],
  unreadable: List<List<u8>> = [],
}

// Whether the line has only spaces before any comment, apart from a byte-order mark.
pub spec fn is_blank(line: [u8]) -> Bool {
  rest = if appears_at(line, "\u{feff}".bytes, 0) { line[3..] } else { line }
  every byte in rest[..rest.find_where(byte => byte == '#') else rest.size] { byte.is_space() }
}

pub fn parse(lines: [List<u8>], needs_times: Bool) -> Input {
  claim result.receptions.size + result.repeated + result.unreadable.size
    == lines.count(line => not is_blank(line))

  // Only repeats are left out, and a line with no time is never one.
  claim if read_lines(lines, needs_times) returns found {
    result.receptions.size == once_each(found.timed).size + found.untimed.size
  }

  Lines { timed, untimed, unreadable } = read_lines(lines, needs_times)
  total = timed.size + untimed.size
  receptions = merge(timed, untimed)
  Input { repeated: total - receptions.size, receptions, unreadable }
}

fn read_lines(lines: [List<u8>], needs_times: Bool) -> Lines {
  claim result.timed.size + result.untimed.size + result.unreadable.size
    == lines.count(line => not is_blank(line))

  var found = Lines {}
  for line in lines {
    content = content_of(line)
    if content.is_empty() { continue }
    match take parse_reception(content) {
      some((some(heard), digits)) => found.timed.push((heard, digits))
      some((none, digits)) if not needs_times => found.untimed.push(digits)
      else => found.unreadable.push(content)
    }
  }

  found
}

// Downloads overlap, so lines with the same time and digits are one reception. They come out
// sorted, so that nothing depends on how any of them was written.
fn once_each(take timed: List<TimedLine>) -> List<TimedLine> {
  claim every line: TimedLine { result.has(line) == (old timed).has(line) }
  claim result.size <= old timed.size
  claim every j in 0..result.size {
    every i in 0..j { result[i] < result[j] }
  }

  timed.sort()
  timed.dedup()
  timed
}

fn merge(take timed: List<TimedLine>, untimed: [Digits]) -> List<Reception> {
  once_each(timed).map(((time, digits)) => Reception.of(digits, time))
    + untimed.map(digits => Reception.of(digits, none))
}

fn Reception.of(digits: [u8], time: Timestamp?) -> Reception {
  Reception { bits: bits.from_hex(digits) else panic("`parse_reception` only gives hex"), time }
}

// Whether both have the same untimed lines, and the same timed ones, however often each is there.
pub spec fn hold_the_same(lines: [List<u8>], others: [List<u8>], needs_times: Bool) -> Bool {
  (first, second) = (read_lines(lines, needs_times), read_lines(others, needs_times))
  first.untimed == second.untimed
    and (every line in first.timed { second.timed.has(line) })
    and every line in second.timed { first.timed.has(line) }
}

// Files that were joined into one can have a byte-order mark on any line.
fn content_of(line: [u8]) -> [u8] {
  claim result.is_empty() == is_blank(line)

  (line.strip_prefix("\u{feff}") else line).cut('#').0.trim()
}

fn parse_reception(content: [u8]) -> (Timestamp?, Digits)? {
  words = (try content.utf8()).words().list()
  heard: Timestamp? = Timestamp.parse(try words.first()) catch _ { none }

  var digits = Digits()
  for word in words[Int(heard is not none)..] { digits.extend(word) }
  if digits.is_empty() or digits.any(digit => digit.to_digit(16) is none) { return none }
  (heard, digits.upper_ascii())
}

test "a line holds hex, with or without spaces" {
  lines = ["a1 F", "", " # a comment", "\u{feff}A1f # another", "A1G"]
  input = parse(lines.map(s => copy s.bytes), false)
  expect input.receptions.map(reception => bits.to_hex(reception.bits)) == ["A1F", "A1F"]
  expect input.unreadable == [copy "A1G".bytes]
}

test "a line may begin with a time, and has to if times are needed" {
  lines = ["1970-01-01T02:00:00+01:00 A1", "A1", "1970-01-01T00:00:00Z"].map(s => copy s.bytes)
  expect parse(lines, false).receptions.map(reception => reception.heard())
    == [Moment.epoch() + 1h, none]
  expect parse(lines, true).receptions.map(reception => reception.heard()) == [Moment.epoch() + 1h]
  expect parse(lines, true).unreadable.size == 2
}

test "a reception keeps the exact time on its line, even if times aren't needed" {
  lines = ["1970-01-01T01:00:00.000000007+01:00 A1", "A1"].map(s => copy s.bytes)
  expect parse(lines, false).receptions.map(one => one.time) == [Timestamp.from_nanos(7), none]
  expect parse(lines, true).receptions.map(one => one.time) == [Timestamp.from_nanos(7)]
}

test "a line is only a repeat if it has a time, and just that time and those digits" {
  first = "1970-01-01T01:00:00Z A1F"
  (lines, repeated) = each<(List<Text>, Int)>(
    ([first, "1969-12-31T20:00:00.0-05:00 a 1f"], 1),
    ([first, "1970-01-01T01:00:00.000000001Z A1F"], 0),
    ([first, "{first}0"], 0),
    ([first, "A1F"], 0),
    (["A1F", "A1F"], 0),
    (["{first}G", "{first}G"], 0),
  )
  expect parse(lines.map(s => copy s.bytes), each(false, true)).repeated == repeated
}
