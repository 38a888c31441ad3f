import random
import ./bits { Span, all_ones }
import ./checksum { Method, sealed }

fn binary(digits: Str) -> Bits { digits.bytes.map(digit => digit == '1') }

fn tally_of(copies: [Str]) -> Text {
  var text = ""
  for bit in tally(copies.map(digits => binary(digits)), copies[0].size) {
    text.add(if bit is some(value) { "{Int(value)}" } else { "?" })
  }

  text
}

test "the vote mends a message of which no copy is whole" {
  expect tally_of(["0011", "1111", "1001"]) == "1011"
}

test "an even split is left open" {
  expect tally_of(["1010", "1001"]) == "10??"
  expect tally_of(["10", "11", "01", "11"]) == "11"
}

// The last bit makes the number of ones even.
fn parity() -> Checksum {
  Checksum { stored: Span { start: 3, width: 1 }, covered: [0, 1, 2], method: :xor(1) }
}

fn verdict_of(copies: [Str], checksum: Checksum?) -> Verdict {
  settle(copies.map(digits => binary(digits)), copies[0].size, checksum)
}

test "a tie needs a checksum that picks out one answer" {
  expect verdict_of(["1010", "1000"], none) == :tied(1)
  expect verdict_of(["1010", "1000"], parity()) == :settled(binary("1010"), 1)
  expect verdict_of(["1010", "1001"], parity()) == :tied(2)
}

test "a checksum doesn't overrule a majority" {
  expect verdict_of(["1000", "1000", "1010"], parity()) == :fails_checksum
}

test "copies that differ in every bit don't start an endless search" {
  covered = List.filled_by(400, position => position)
  method = each(Method.crc(0x1b, false), Method.sum(64), Method.sum(8))
  checksum = Checksum { stored: Span { start: 400, width: 64 }, covered, method }
  expect settle([List.filled(464, true), List.filled(464, false)], 464, checksum) == :tied(464)
}

// Tries every message that no majority of the copies contradicts.
fn by_trying_everything(copies: [Bits], checksum: Checksum) -> Verdict {
  var answers: List<Bits> = [[]], ties = 0
  for position in 0..copies[0].size {
    var longer = List<Bits>()
    for value in [false, true] {
      if 2 * copies.count(bits => bits[position] != value) > copies.size { continue }
      for answer in answers { longer.push(answer + [value]) }
    }

    if longer.size > answers.size { ties += 1 }
    answers = longer
  }

  match answers.filter(answer => checksum.compute(answer) == checksum.stored.read(answer)) {
    [only] => :settled(only, ties)
    else => if ties == 0 { :fails_checksum } else { :tied(ties) }
  }
}

test "the verdict is the one that trying every answer gives" (seed: u32) {
  var rng = random.new(seed)
  for _ in 0..20 {
    width = 1 + rng.below(8)
    word = 1 + rng.below(width)
    poly = rng.next() & all_ones(width)
    methods: List<Method> = [:crc(poly, false), :crc(poly, true), :xor(word), :sum(word)]
    checksum = Checksum {
      stored: Span { start: 9, width },
      covered: List.filled_by(8, position => position),  // The ninth bit is left unchecked.
      method: methods[rng.below(4)],
      init: rng.next() & all_ones(width),
      xorout: rng.next() & all_ones(width),
    }

    sent = sealed(List.filled_by(9, _ => rng.chance(0.5)), checksum)

    var copies = List<Bits>()
    for _ in 0..=rng.below(4) { copies.push(sent.map(bit => bit != rng.chance(0.12))) }
    expect settle(copies, sent.size, checksum) == by_trying_everything(copies, checksum)
  }
}

// A checksum of any width, anywhere among 24 to 96 bits of data. It may leave out the first byte.
fn random_checksum(edit rng: random.Rng) -> Checksum {
  widths: List<Int> = [1 + rng.below(64), 16, 32, 64]
  width = widths[rng.below(4)]
  word = if rng.chance(0.5) { min(8, width) } else { 1 + rng.below(width) }
  poly = (rng.next() & all_ones(width)) | 1
  methods: List<Method> = [:crc(poly, false), :crc(poly, true), :xor(word), :sum(word)]
  data_bits = 8 * (3 + rng.below(10))
  start = rng.below(data_bits + 1)
  fields = List.filled_by(data_bits, at => if at < start { at } else { at + width })
  Checksum {
    stored: Span { start, width },
    covered: fields[8 * rng.below(2)..],
    method: methods[rng.below(4)],
    init: rng.next() & all_ones(width),
    xorout: rng.next() & all_ones(width),
  }
}

fn flipped(take message: Bits, positions: [Int]) -> Bits {
  for position in positions { message[position] = not message[position] }
  message
}

test "trying every answer gives the verdict for long messages, and checksums of up to 64 bits" (
  seed: u32,
) {
  var rng = random.new(seed)
  for _ in 0..4 {
    checksum = random_checksum(edit rng)
    size = max(checksum.stored.end(), checksum.covered[checksum.covered.size - 1] + 1)
    sent = sealed(List.filled_by(size, _ => rng.chance(0.5)), checksum)
    everywhere = List.filled_by(size, position => position)

    // Chance seldom gives a wide checksum a second answer, so some ties hide one.
    twin = sealed(flipped(sent, rng.sample(everywhere, 1)), checksum)
    toward_twin = everywhere.filter(position => sent[position] != twin[position])
    var tied = rng.sample(everywhere, rng.below(7))
    if toward_twin.size <= 6 and rng.chance(0.5) {
      tied = Set.of(tied.first_items(2) + toward_twin).keys()
    }

    // Sometimes both copies have a bit wrong, so that no answer is right.
    base = flipped(sent, rng.sample(everywhere, Int(rng.chance(0.2))))
    split = rng.below(tied.size + 1)
    copies = [flipped(base, tied[..split]), flipped(base, tied[split..])]
    expect settle(copies, size, checksum) == by_trying_everything(copies, checksum)
  }
}

// The checksum of the README's `fix`, which has 88 bits of fields.
fn readme_crc() -> Checksum {
  covered = List.filled_by(88, position => position)
  Checksum {
    stored: Span { start: 88, width: 16 },
    covered,
    method: :crc(0x1021, false),
    init: 0xffff,
  }
}

// Tries every way to fill the bits in which two copies differ, with a CRC of its own. The register
// ends at 0 after a message and its right checksum. Each answer is its tied bits, as a number.
fn answers_under_readme_crc(first: Bits, second: Bits) -> List<Int> {
  var registers: List<Int> = [0xffff]
  for position, bit in first {
    values: List<Bool> = if bit == second[position] { [bit] } else { [false, true] }
    var next = List<Int>()
    for crc in registers {
      for value in values {
        next.push((crc * 2 % 0x10000) ^ (if (crc >= 0x8000) != value { 0x1021 } else { 0 }))
      }
    }

    registers = next
  }

  List.filled_by(registers.size, answer => answer).filter(answer => registers[answer] == 0)
}

test "trying every answer gives the verdict for the README's layout, up to 17 tied bits" {
  var rng = random.new(1), verdicts = Set<Int>()
  everywhere = List.filled_by(104, position => position)
  for ties in 1..=17 {
    for round in 0..6 {
      sent = sealed(List.filled_by(104, _ => rng.chance(0.5)), readme_crc())
      first = flipped(sent, rng.sample(everywhere, round % 2))
      tied = rng.sample(everywhere, ties).sorted()
      second = flipped(first, tied)
      answers = answers_under_readme_crc(first, second)
      var expected = Verdict.tied(ties)
      if answers is [only] {
        var bits = copy first
        for at, position in tied { bits[position] = ((only >> (ties - 1 - at)) & 1) == 1 }
        expected = :settled(bits, ties)
      }

      expect settle([first, second], 104, readme_crc()) == expected
      verdicts.add(min(answers.size, 2))
    }
  }

  expect verdicts.size == 3  // There were ties with no answer, with one and with several.
}

test "four tied bits that spell the CRC's polynomial have two answers, and any three have one" {
  sent = sealed(List.filled_by(104, position => position % 3 == 0), readme_crc())
  start = each(0..88)
  tied = [start, start + 4, start + 11, start + 16]
  expect settle([sent, flipped(sent, tied)], 104, readme_crc()) == :tied(4)
  expect settle([sent, flipped(sent, tied[1..])], 104, readme_crc()) == :settled(sent, 3)
}

// These ties are too wide to try every answer, but the theory of CRCs says how many there are.
test "a run of tied bits has one answer if it's no longer than the CRC, and otherwise several" {
  (width, poly) = each((16, u64(0x1021)), (32, u64(0x04c11db7)), (64, u64(0x42f0e1eba9ea3693)))
  covered = List.filled_by(88, position => position)
  checksum = Checksum { stored: Span { start: 88, width }, covered, method: :crc(poly, false) }
  sent = sealed(List.filled_by(88 + width, position => position % 3 == 0), checksum)
  start = each(0, 45, 87)
  run = List.filled_by(width + 1, at => start + at)
  expect settle([sent, flipped(sent, run[1..])], sent.size, checksum) == :settled(sent, width)
  expect settle([sent, flipped(sent, run)], sent.size, checksum) == :tied(width + 1)
}

// Counts the answers up to two, by every total that the tied bits can give the sum.
fn by_counting_totals(first: Bits, second: Bits, checksum: Checksum) -> Verdict {
  tied = List.filled_by(first.size, position => position).filter(at => first[at] != second[at])
  ones = all_ones(checksum.stored.width)
  start = checksum.mismatch(first)
  var ways = Map<u64, List<List<Int>>>()
  ways[start] = [[]]
  for position in tied {
    effect = checksum.mismatch(flipped(first, [position])) -% start
    for entry in ways.entry_list() {
      edit reached = ways.get_or_insert((entry.key +% effect) & ones, [])
      for flips in entry.value.first_items(2 - reached.size) { reached.push(flips + [position]) }
    }
  }

  match ways.get(0) else [] {
    [only] => :settled(flipped(first, only), tied.size)
    else => if tied.is_empty() { :fails_checksum } else { :tied(tied.size) }
  }
}

// A message that's nearly all zeros or all ones often has just one answer, even among many ties.
test "a sum breaks a tie of any width if it has one answer" (seed: u32) {
  var rng = random.new(seed)
  for _ in 0..4 {
    word = 1 + rng.below(4)
    width = word + rng.below(9)
    size = 8 + rng.below(120)
    checksum = Checksum {
      stored: Span { start: size, width },
      covered: List.filled_by(size, position => position)[rng.below(3)..],
      method: :sum(word),
      init: rng.next() & all_ones(width),
      xorout: rng.next() & all_ones(width),
    }

    share = [0.0, 0.02, 0.5, 0.98, 1.0][rng.below(5)]
    sent = sealed(List.filled_by(size + width, _ => rng.chance(share)), checksum)
    open = List.filled_by(size + rng.below(width + 1), position => position)[rng.below(4)..]
    first = flipped(sent, rng.sample(open, Int(rng.chance(0.2))))
    second = flipped(first, rng.sample(open, rng.below(open.size + 1)))
    expect settle([first, second], sent.size, checksum)
      == by_counting_totals(first, second, checksum)
  }
}
