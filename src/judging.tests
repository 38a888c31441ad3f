import random
import ./checksum { sealed }
import ./messages { gathered, outcomes }
import ./notation
import ./samples { Check, Collar, flip, heard_on }

const checked = Collar {}
const unchecked = Collar { check: none }

// Up to six copies, each with up to three bits flipped that don't identify it.
fn damaged_copies(edit rng: random.Rng, hex: Str) -> List<Text> {
  payload = List.filled_by(72, at => 16 + at)
  List.filled_by(1 + rng.below(6), _ => flip(hex, rng.sample(payload, rng.below(4))))
}

// A line for a checksum of any method and width. Many of the polynomials are poor ones.
fn random_checksum_line(edit rng: random.Rng) -> Text {
  widths: List<Int> = [8, 16, 1 + rng.below(64)]
  width = widths[rng.below(3)]
  poly = (rng.next() & bits.all_ones(1 + rng.below(width))) | 1
  word = if rng.chance(0.5) { width } else { 1 + rng.below(width) }
  lines = ["crc {width} poly {poly}", "xor {width} word {word}", "sum {width} word {word}"]
  "checksum {lines[rng.below(3)]}"
}

// What share of the ways to flip two of the message's bits its checksum lets through.
fn share_of_pairs_missed(kind: Kind, take message: Bits) -> F64 {
  var pairs = 0, missed = 0
  for first in 0..message.size {
    message[first] = not message[first]
    for second in 0..first {
      message[second] = not message[second]
      pairs += 1
      missed += Int(kind.passes_checksum(message))
      message[second] = not message[second]
    }

    message[first] = not message[first]
  }

  F64(missed) / F64(pairs)
}

test "a lone copy needs a strong checksum, or the layout's permission" {
  fix = unchecked.fix(1, 60, 100, 200)
  expect outcomes(unchecked.layout(), [fix]) == ["too few copies"]
  expect outcomes(unchecked.layout(), [fix, fix]) == [fix]
  expect outcomes(unchecked.layout("min-copies 1"), [fix]) == [fix]
  expect outcomes(checked.layout("min-copies 2"), [checked.fix(1, 0, 0, 0)]) == ["too few copies"]
}

test "a CRC isn't strong if it's short, or leaves out a field" {
  checksum = each("7 poly 9", "8 poly 7 over minutes..lon", "8 poly 7 over type..lat")
  text =
    unchecked.layout_text().replace("identify number", "identify number\nchecksum crc {checksum}")
  expect not notation.parse(text).kinds[0].has_strong_checksum()
}

test "a lone copy is believed under the usual CRCs" {
  collar = Collar { check: each(Check.crc8, Check.crc16) }
  fix = collar.fix(1, 60, 100, 200)
  expect outcomes(collar.layout(), [fix]) == [fix]
}

test "a lone copy is only believed if two flipped bits seldom get past its checksum" (seed: u32) {
  var rng = random.new(seed)
  line = random_checksum_line(edit rng)
  layout = notation.parse(unchecked.layout_text().replace("lon 26 signed", "lon 26\n{line} #"))
  rule = layout.kinds[0].checksum else panic("it has one")
  fields = unchecked.fix(1, 60, rng.below(9_000_000), rng.below(18_000_000))
  sent = sealed(bits.from_hex(fields) else panic("that's hex"), rule)
  hex = bits.to_hex(sent)
  expect outcomes(layout, [hex, hex]) == [hex]
  if outcomes(layout, [hex]) == [hex] {
    expect (line, share_of_pairs_missed(layout.kinds[0], sent) < 0.02) == (line, true)
  }
}

test "one message doesn't outvote another that has the same number" {
  spring = checked.fix(1, 60, 6_100_000, 200)
  autumn = checked.fix(1, 250_000, 5_500_000, 9000)
  expect outcomes(checked.layout(), [spring, spring, spring, autumn]) == ["reused identity"]
  expect outcomes(checked.layout(), [spring, autumn]) == ["tied"]
}

test "one sound copy of another message is a rival, even under a sum or an xor" {
  collar = Collar { check: each(Check.xor8, Check.sum8) }
  spring = collar.fix(1, 60, 6_100_000, 200)
  autumn = collar.fix(1, 250_000, 5_500_000, 9000)
  expect outcomes(collar.layout(), [spring, spring, spring, autumn]) == ["reused identity"]
}

test "one sound copy is a rival just if a byte of checksum covers over 3 of its differences" (
  seed: u32,
) {
  var rng = random.new(seed)
  spans = [("type", 0, 2), ("number", 8, 16), ("minutes", 16, 37), ("lat", 37, 62), ("lon", 62, 88)]
  for _ in 0..10 {
    first = rng.below(5)
    (from, to) = (spans[first], spans[first + rng.below(5 - first)])
    line = "{random_checksum_line(edit rng)} over {from.0}..{to.0}"
    settings = ["", "min-copies 1", "min-copies 2", "min-copies 3"][rng.below(4)]
    layout =
      notation.parse(unchecked.layout_text(settings).replace("lon 26 signed", "lon 26\n{line} #"))
    rule = layout.kinds[0].checksum else panic("it has one")

    fix = unchecked.fix(1, rng.below(1 << 21), rng.below(9_000_000), rng.below(18_000_000))
    other = flip(fix, rng.sample(List.filled_by(72, at => 16 + at), rng.below(9)))
    rounds = [fix, other].map(hex => sealed(bits.from_hex(hex) else panic("that's hex"), rule))
    covered = List
      .filled_by(rounds[0].size, at => at)
      .count(at => rounds[0][at] != rounds[1][at] and (from.1 <= at < to.2 or at >= 88))

    (winner, loser) = (bits.to_hex(rounds[0]), bits.to_hex(rounds[1]))
    expected: Text = if rule.stored.width >= 8 and covered > 3 { "reused identity" } else { winner }
    expect (line, outcomes(layout, List.filled(2 + rng.below(3), winner) + [loser]))
      == (line, [expected])
  }
}

test "without a checksum, it takes two equal copies to tell a second message from heavy damage" {
  spring = unchecked.fix(1, 60, 6_100_000, 200)
  autumn = unchecked.fix(1, 250_000, 5_500_000, 9000)
  layout = unchecked.layout()
  expect outcomes(layout, [spring, spring, spring, autumn]) == [spring]
  expect outcomes(layout, [spring, spring, spring, autumn, autumn]) == ["reused identity"]
  damaged = flip(spring, [20, 40, 60])
  expect outcomes(layout, [spring, spring, spring, damaged, damaged]) == [spring]
}

test "of two messages that would each be recovered alone, neither outvotes the other" (
  seed: u32,
  check: Check?,
) {
  var rng = random.new(seed)
  collar = Collar { check }
  layout = collar.layout()
  for _ in 0..20 {
    // These differ in every bit of their times, and so are never taken for copies of each other.
    minutes = rng.below(1 << 21)
    rounds =
      [minutes, ~minutes].map(at => collar.fix(1, at, rng.below(1 << 23), rng.below(1 << 24)))
    first = damaged_copies(edit rng, rounds[0])
    second = damaged_copies(edit rng, rounds[1])
    if outcomes(layout, first) + outcomes(layout, second) == rounds {
      expect gathered(layout, first + second).messages.all(message => message.outcome is :lost(_))
    }
  }
}

test "two messages are lost if their winner is a mix that happens to pass its checksum" {
  first: List<Text> = [
    "4701DE75795C4B108BB3A05C", "4701DE71795C4F908BB3A15C", "4701DE7579484990CBB3A15C",
    "4701DE75795C49988BB3815C", "4701DE75795C49908BB3A05C",
  ]
  second: List<Text> = [
    "4701218A01CA4F40BF3C6ADE", "4701A18A81CB4F40973C6ADE", "4701218A81CA4E40DF3C6BDE",
  ]
  expect outcomes(Collar { check: Check.crc8 }.layout(), first + second) == ["reused identity"]
}

test "an outvoted message is a rival even if a stray is farther from the winner" {
  spring = checked.fix(1, 60, 6_100_000, 200)
  autumn = checked.fix(1, 250_000, 5_500_000, 9000)
  stray = flip(spring, List.filled_by(80, at => 16 + at))
  lines = List.filled(5, spring) + List.filled_by(3, index => flip(autumn, [40 + index]))
  expect outcomes(checked.layout(), lines + [stray]) == ["reused identity"]
}

test "a round of a number doesn't outvote the next one, if a stray joins them" {
  collar = each(checked, unchecked)
  early = collar.fix(1, 60, 6_100_000, 200)
  stray = heard_on(3, flip(collar.fix(0, 3000, 5_000_000, 77_777), [15]))
  late = heard_on(5, flip(collar.fix(1, 9000, 5_500_000, 9000), [20]))
  copies = List.filled_by(3, second => "2026-01-01T00:00:0{second}Z {early}")
  layout = collar.layout("window 2d")
  expect outcomes(layout, copies + [stray, late]) == ["reused identity"]

  // One stray is outvoted, and so are two that were heard within the window.
  expect outcomes(layout, copies + [heard_on(3, early), late]) == [early]
  expect outcomes(layout, copies + [stray, late.replace("-05T", "-03T")]) == [early]
}

test "without a checksum, copies of another message don't get to tip the vote" {
  fix = unchecked.fix(1, 60, 6_100_000, 200)
  other = unchecked.fix(1, 250_000, 5_500_000, 9001)
  foreign = [flip(other, [30]), flip(other, [40])]
  layout = unchecked.layout()
  expect outcomes(layout, [fix, fix, flip(fix, [87])] + foreign) == ["tipped"]
  expect outcomes(layout, [fix, flip(fix, [87]), other]) == ["tipped"]
  expect outcomes(layout, [fix, fix, flip(fix, [86])] + foreign) == [fix]
}

test "without a checksum, many copies that are all heavily damaged still vote" {
  fix = unchecked.fix(1, 60, 6_100_000, 200)
  copies = List.filled_by(5, index => flip(fix, List.filled_by(14, at => 16 + 14 * index + at)))
  expect outcomes(unchecked.layout(), copies) == [fix]
}

test "a tie that uses up most of the checksum needs a copy near its answer" {
  fix = checked.fix(1, 60, 6_100_000, 200)
  layout = checked.layout()
  expect outcomes(layout, [flip(fix, [20, 21, 22, 23]), flip(fix, [24, 25, 26, 27])]) == [fix]
  expect outcomes(layout, [flip(fix, [20, 21, 22]), flip(fix, [23, 24, 25, 26, 27, 28])]) == [fix]
  expect outcomes(layout, [flip(fix, [20, 21, 22, 23]), flip(fix, [24, 25, 26, 27, 28])])
    == ["too unlike"]
}
