import random
import ./notation
import ./samples { Check, Collar, flip, heard_on }
import ./bits

const checked = Collar {}
const unchecked = Collar { check: none }

// Positions in a fix.
const type_bit = 1
const collar_bit = 4
const number_bit = 15

// Each message's bits, and then the number of the fix that each stray is a copy of.
fn sift(layout: Layout, lines: [Text]) -> List<Text> {
  sifted = set_aside(layout, messages.gathered(layout, lines))
  found: List<Text> = sifted.messages.map(message => match message.outcome {
    :recovered(recovered) => bits.to_hex(recovered.bits)
    :lost(_) => "lost"
  })

  found
    + sifted.strays.map(stray => "stray of {stray.original.name[1]}")
    + sifted.unrecognized.map(_ => "unrecognized")
}

test "a copy with a flipped type, animal or number isn't reported as a lost message" {
  collar = each(checked, unchecked)
  fix = collar.fix(2, 60, 6_112_345, 200)
  stray = flip(fix, [each(type_bit, collar_bit, number_bit), 40, 50])
  expect sift(collar.layout(), [fix, fix, stray]) == [fix, "stray of 2"]
}

test "a copy that's 4 bits or two identifying bits from a message isn't its stray" {
  fix = checked.fix(2, 60, 6_112_345, 200)
  stray = each(flip(fix, [number_bit, 40, 50, 60]), flip(fix, [number_bit, collar_bit]))
  expect sift(checked.layout(), [fix, stray]) == [fix, "lost"]
}

test "a stray doesn't spoil the vote of the message that it's filed under" {
  second = checked.fix(2, 60, 6_112_345, 200)
  third = checked.fix(3, 7000, 5_900_001, -987_654)
  expect sift(checked.layout(), [second, flip(second, [number_bit]), third])
    == [second, third, "stray of 2"]
}

test "copies that share a flipped number don't pose as the anchor that never arrived" {
  fix = unchecked.fix(2, 60, 6_112_345, 200)
  echo = flip(fix, [number_bit])
  expect sift(unchecked.layout(), [fix, fix, fix, echo, echo]) == [fix, "stray of 2", "stray of 2"]
  expect sift(unchecked.layout("min-copies 1"), [fix, fix, echo]) == [fix, "stray of 2"]
}

test "the messages of an animal at rest aren't taken for each other's strays" {
  second = unchecked.fix(2, 2, 6_112_345, 200)
  third = unchecked.fix(3, 3, 6_112_345, 200)
  expect sift(unchecked.layout(), [second, second, second, third, third]) == [second, third]
}

test "a tie isn't broken by calling one side a stray" {
  second = unchecked.fix(2, 2, 6_112_345, 200)
  third = unchecked.fix(3, 3, 6_112_345, 200)
  expect sift(unchecked.layout("min-copies 1"), [second, second, third, flip(third, [50])])
    == [second, "lost"]
}

test "a stray has to be heard within the window of its original" {
  fix = checked.fix(2, 60, 6_112_345, 200)
  (day, expected) = each((3, "stray of 2"), (4, "lost"))
  lines = [heard_on(1, fix), heard_on(day, flip(fix, [number_bit]))]
  expect sift(checked.layout("window 2d"), lines) == [fix, expected]
}

test "two equal strays neither outvote a copy nor pass for a second message" {
  second = checked.fix(2, 60, 6_112_345, 200)
  third = checked.fix(3, 7000, 5_900_001, -987_654)
  stray = flip(second, [number_bit])
  expect sift(checked.layout(), [second, stray, stray, third])
    == [second, third, "stray of 2", "stray of 2"]

  a = unchecked.fix(2, 60, 6_112_345, 200)
  b = unchecked.fix(3, 7000, 5_900_001, -987_654)
  a_as_b = flip(a, [number_bit])
  b_as_a = flip(b, [number_bit])
  expect sift(unchecked.layout(), [a, a, a, b, b, b, a_as_b, a_as_b, b_as_a, b_as_a])
    == [a, b, "stray of 3", "stray of 3", "stray of 2", "stray of 2"]
}

test "a line that is repeated many times isn't compared with each of its repeats" {
  fix = checked.fix(2, 60, 6_112_345, 200)
  lines = List.filled(30_000, flip(fix, [number_bit])) + [fix]
  expect sift(checked.layout(), lines) == [fix] + List<Text>.filled(30_000, "stray of 2")
}

test "another stray doesn't make up the numbers of copies that pose as an anchor" {
  a = unchecked.fix(2, 60, 6_112_345, 200)
  b = unchecked.fix(1, 7000, 5_900_001, -987_654)
  a_as_3 = flip(a, [number_bit])
  b_as_3 = flip(b, [number_bit - 1])
  expect sift(unchecked.layout(), [a, a, a, b, b, b, a_as_3, a_as_3, b_as_3])
    == [b, a, "stray of 1", "stray of 2", "stray of 2"]
}

test "two strays don't pose as an anchor because a weak checksum breaks their tie" {
  collar = Collar { check: Check.parity }
  fix = collar.fix(2, 60, 6_112_345, 200)
  second = flip(fix, [number_bit, 50])
  expect sift(collar.layout(), [fix, fix, fix, flip(fix, [number_bit]), second])
    == [fix, "stray of 2", "stray of 2"]
}

test "two strays don't pose as an anchor when their broken tie is far from the original" {
  collar = Collar { check: Check.crc4 }
  fix = collar.fix(2, 60, 6_112_345, 200)
  pair = [flip(fix, [number_bit, 40, 41]), flip(fix, [number_bit, 42, each(43..58)])]
  expect sift(collar.layout(), [fix, fix, fix] + pair) == [fix, "stray of 2", "stray of 2"]
}

test "two strays don't pose as an anchor when their flips spell an 8-bit CRC's polynomial" {
  collar = Collar { check: Check.crc8 }
  fix = collar.fix(2, 60, 6_112_345, 200)
  pair = [flip(fix, [number_bit, 21, 22]), flip(fix, [number_bit, 23, 50])]
  expect sift(collar.layout(), [fix, fix, fix] + pair) == [fix, "stray of 2", "stray of 2"]
}

test "a copy may be shorter than the original that another copy in its vote resembles" {
  collar = Collar { check: Check.crc4 }
  trail = collar.trail(2, [(1, 2, 3), (4, 5, 6), (7, 8, 9)])
  as_fix = flip(trail, [type_bit])
  cut_short = flip(as_fix[..23], [each(20..35)])
  expect sift(collar.layout(), [trail, trail, trail, as_fix, cut_short]).has(trail)
}

test "a message that is rid of a stray gives its own strays away" {
  a = checked.fix(2, 60, 6_112_345, 200)
  b = checked.fix(3, 7000, 5_900_001, -987_654)
  expect sift(checked.layout(), [a, flip(a, [number_bit]), b, flip(b, [collar_bit])])
    == [a, b, "stray of 2", "stray of 3"]
}

test "two rounds of a number come apart when the stray that joined them is set aside" {
  early = checked.fix(3, 60, 6_112_345, 200)
  between = checked.fix(2, 3000, 5_000_000, 77_777)
  late = checked.fix(3, 7000, 5_900_001, -987_654)
  lines = [
    heard_on(1, early),
    heard_on(3, between),
    heard_on(3, flip(between, [number_bit])),
    heard_on(5, late),
  ]
  expect sift(checked.layout("window 2d"), lines) == [between, early, late, "stray of 2"]
}

test "a copy doesn't pose as an anchor because two flipped bits cancel in its checksum" {
  collar = Collar { check: Check.xor8 }
  fix = collar.fix(2, 60, 6_112_345, 200)
  stray = flip(fix, [number_bit, number_bit + 24])
  expect sift(collar.layout(each("", "min-copies 1")), [fix, fix, stray]) == [fix, "stray of 2"]
  expect sift(collar.layout(), [stray]) == ["lost"]
}

// Each fix is tied with strays of the one before it, and so is only recovered once that one is. The
// last has two strays, under a number that never arrived.
test "strays don't pose as an anchor because their original was slow to be recovered" (seed: u32) {
  var rng = random.new(seed), lines = List<Text>(), fixes = List<Text>()
  length = 1 + rng.below(16)
  for link in 0..length {
    // In a Gray code, each number differs from the next in one bit.
    number = link ^ (link >> 1)
    fix = unchecked.fix(number, rng.below(1 << 21), rng.below(1 << 23), rng.below(1 << 24))
    fixes.push(fix)
    lines.grow_by(3, fix)
    stray = flip(fix, [number_bit - (link + 1).trailing_zeros()])
    lines.grow_by(if link == length - 1 { 2 } else { 3 }, stray)
  }

  found = sift(unchecked.layout(), lines).filter(entry => not entry.starts_with("stray"))
  expect found == fixes.sorted()
}

test "a message's own copies aren't taken for strays of the fewer strays that it gave" {
  a = unchecked.fix(2, 60, 6_112_345, 200)
  b = unchecked.fix(3, 7000, 5_900_001, -987_654)
  a_as_3 = flip(a, [number_bit])
  b_as_7 = flip(b, [number_bit - 2])
  lines = [a, a, a, a_as_3, a_as_3, a_as_3, b, b, b, b_as_7, b_as_7]
  expect sift(unchecked.layout(), lines)
    == [a, b, "stray of 2", "stray of 2", "stray of 2", "stray of 3", "stray of 3"]
}

test "a copy that passes a strong checksum isn't a stray, however like another message it is" {
  // Under this polynomial, two sound messages can be just 3 bits apart.
  layout = notation.parse(Collar { check: Check.crc8 }.layout_text().replace("0x07", "0x1d"))
  fix = "47020001E17511640000C8A2"
  twin = flip(fix, [number_bit, 18, 50])
  spoiler = flip(twin, List.filled_by(20, at => 60 + at))
  expect sift(layout, [fix, twin]) == [fix, twin]
  expect sift(layout, [fix, twin, spoiler]) == [fix, "lost"]
}

test "no copy of a denning animal's messages is a stray, if each was heard 3 to 11 times" (
  seed: u32,
  check: Check?,
  needs_many: Bool,
) {
  var rng = random.new(seed), lines = List<Text>()
  collar = Collar { check }
  for number in 0..8 {
    lines.grow_by(3 + rng.below(9), collar.fix(number, 720 * number, 6_112_345, 200))
    for index in 0..4 {
      step = collar.step(number, index, 120 * index, rng.below(3) - 1, rng.below(3) - 1)
      lines.grow_by(3 + rng.below(9), step)
    }
  }

  found = sift(collar.layout(if needs_many { "min-copies 6" } else { "" }), lines)
  expect found.size == 40 and not found.any(entry => entry.starts_with("stray"))
  expect needs_many or Set.of(found) == Set.of(lines)
}

// Under a checksum the look-alike fails it, and so is lost if it isn't set aside.
test "three or more copies only go as a whole to four times as many, or to a strong checksum" {
  check: Check? = each(none, Check.parity, Check.sum8, Check.crc16)
  collar = Collar { check }
  fix = collar.fix(2, 60, 6_112_345, 200)
  (copies, originals, is_taken) = each(
    (1, 2, true),
    (2, 3, true),
    (3, 4, false),
    (3, 11, false),
    (3, 12, true),
    (5, 19, false),
    (5, 20, true),
  )
  found = sift(
    collar.layout(),
    List.filled(originals, fix) + List.filled(copies, flip(fix, [number_bit])),
  )
  expect found.count(entry => entry == "stray of 2")
    == copies * Int(is_taken or check == Check.crc16)
}

test "a message with too many copies to be taken as a whole still loses its single strays" {
  first = unchecked.step(2, 0, 60, 0, 0)
  second = unchecked.step(3, 0, 60, 0, 0)
  other = unchecked.step(3, 1, 1234, 567, -890)
  lines = List.filled(11, first) + List.filled(4, second) + [other, other, flip(other, [19])]
  expect sift(unchecked.layout(), lines) == [first, second, other, "stray of 3"]
}

test "a well attested message is kept even if a copy is too damaged to resemble the original" {
  first = unchecked.step(2, 0, 60, 0, 0)
  second = unchecked.step(3, 0, 60, 0, 0)
  lines = List.filled(11, first) + List.filled(3, second) + [flip(second, [30, 40, 50])]
  expect sift(unchecked.layout(), lines) == [first, second]
}
