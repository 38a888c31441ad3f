import random
import ./bits { Span, all_ones }
import ./checksum { Method }

fn binary(digits: Str) -> Bits { digits.bytes.map(digit => digit == '1') }

fn tally_of(copies: [Str]) -> Text {
  var text = ""
  for bit in tally(copies.map(digits => binary(digits)), copies[0].size) {
    text.add(if bit is some(value) { "{Int(value)}" } else { "?" })
  }

  text
}

test "the vote mends a message of which no copy is whole" {
  expect tally_of(["0011", "1111", "1001"]) == "1011"
}

test "an even split is left open" {
  expect tally_of(["1010", "1001"]) == "10??"
  expect tally_of(["10", "11", "01", "11"]) == "11"
}

// The last bit makes the number of ones even.
fn parity() -> Checksum {
  Checksum { stored: Span { start: 3, width: 1 }, covered: [0, 1, 2], method: :xor(1) }
}

fn verdict_of(copies: [Str], checksum: Checksum?) -> Verdict {
  settle(copies.map(digits => binary(digits)), copies[0].size, checksum)
}

test "a tie needs a checksum that picks out one answer" {
  expect verdict_of(["1010", "1000"], none) == :tied(1)
  expect verdict_of(["1010", "1000"], parity()) == :settled(binary("1010"), 1)
  expect verdict_of(["1010", "1001"], parity()) == :tied(2)
}

test "a checksum doesn't overrule a majority" {
  expect verdict_of(["1000", "1000", "1010"], parity()) == :fails_checksum
}

test "copies that differ in every bit don't start an endless search" {
  covered = List.filled_by(400, position => position)
  method = each(Method.crc(0x1b, false), Method.sum(64), Method.sum(8))
  checksum = Checksum { stored: Span { start: 400, width: 64 }, covered, method }
  expect settle([List.filled(464, true), List.filled(464, false)], 464, checksum) == :tied(464)
}

// Tries every message that no majority of the copies contradicts.
fn by_trying_everything(copies: [Bits], checksum: Checksum) -> Verdict {
  var answers: List<Bits> = [[]], ties = 0
  for position in 0..copies[0].size {
    var longer = List<Bits>()
    for value in [false, true] {
      if 2 * copies.count(bits => bits[position] != value) > copies.size { continue }
      for answer in answers { longer.push(answer + [value]) }
    }

    if longer.size > answers.size { ties += 1 }
    answers = longer
  }

  match answers.filter(answer => checksum.compute(answer) == checksum.stored.read(answer)) {
    [only] => :settled(only, ties)
    else => if ties == 0 { :fails_checksum } else { :tied(ties) }
  }
}

test "the verdict is the one that trying every answer gives" (seed: u32) {
  var rng = random.new(seed)
  for _ in 0..20 {
    width = 1 + rng.below(8)
    word = 1 + rng.below(width)
    poly = rng.next() & all_ones(width)
    methods: List<Method> = [:crc(poly, false), :crc(poly, true), :xor(word), :sum(word)]
    checksum = Checksum {
      stored: Span { start: 9, width },
      covered: List.filled_by(8, position => position),  // The ninth bit is left unchecked.
      method: methods[rng.below(4)],
      init: rng.next() & all_ones(width),
      xorout: rng.next() & all_ones(width),
    }

    var sent = List.filled_by(9, _ => rng.chance(0.5))
    value = checksum.compute(sent)
    for shift in reverse 0..width { sent.push(((value >> shift) & 1) == 1) }

    var copies = List<Bits>()
    for _ in 0..=rng.below(4) { copies.push(sent.map(bit => bit != rng.chance(0.12))) }
    expect settle(copies, sent.size, checksum) == by_trying_everything(copies, checksum)
  }
}
