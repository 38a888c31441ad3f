// Whole seasons, checked against where the simulated animals really went.
import random
import time
import ./samples { Collar, as_lines, crc16_if, flip }

// A message that a collar sent. `place` is how its row in the track begins.
data Sent { hex: Text, place: Text, anchor: Int?, identifying_bits: Int }

type Coordinate = Decimal(5)

fn place(id: Int, minutes: Int, lat: Int, lon: Int) -> Text {
  start = time.parse("2026-01-01T00:00:00Z") else panic("that's a time")
  degrees = [lat, lon].map(units => Coordinate.units(units).text().without_trailing_zeros())
  "{id},{time.format(start + 1m * minutes).replace(".000", "")},{degrees.join(",")}"
}

// The messages are in track order. Their numbers are shuffled, so that only the times give that.
fn season(edit rng: random.Rng, has_checksum: Bool) -> List<Sent> {
  var sent = List<Sent>()
  for id in [2, 3, 10] {
    collar = Collar { id, check: crc16_if(has_checksum) }
    var numbers: List<Int> = [0, 1, 2, 3]
    rng.shuffle(edit numbers)
    for turn, number in numbers {
      minutes = 1000 * turn + rng.below(500)
      lat = rng.below(16_000_000) - 8_000_000
      lon = rng.below(34_000_000) - 17_000_000
      anchor = sent.size
      hex = collar.fix(number, minutes, lat, lon)
      sent.push(Sent {
        hex,
        place: place(id, minutes, lat, lon),
        anchor: none,
        identifying_bits: 16,
      })

      for index in 0..2 {
        later = 100 * index + 1 + rng.below(90)
        north = rng.below(4000) - 2000
        east = rng.below(4000) - 2000
        sent.push(Sent {
          hex: collar.step(number, 1 - index, later, north, east),
          place: place(id, minutes + later, lat + north, lon + east),
          anchor,
          identifying_bits: 20,
        })
      }
    }
  }

  sent
}

fn places(made: Report) -> List<Text> {
  made.track.lines()[1..].map(row => row.split(',').list()[..4].join(","))
}

// The numbers in the line of totals that begins with `name`.
fn total(made: Report, name: Str) -> List<Int> {
  line = made.account.lines().first_where(line => line.starts_with(name)) else panic("it's printed")
  line.words().filter_map(word => word.to_int())
}

test "the track is every true position whose message and anchor can be recovered" (
  seed: u32,
  has_checksum: Bool,
) {
  var rng = random.new(seed)
  sent = season(edit rng, has_checksum)
  var lines = List<Text>(), recovered = List<Bool>()
  for message in sent {
    // Each copy has a different bit wrong, so one copy is of no use, and two are tied.
    positions =
      List.filled_by(message.hex.size * 4, at => at).filter(at => at >= message.identifying_bits)
    copies = rng.below(5)
    for position in rng.sample(positions, copies) { lines.push(flip(message.hex, [position])) }
    recovered.push(copies >= 3 or (copies == 2 and has_checksum))
  }

  var expected = List<Text>(), withheld = 0
  for index, message in sent {
    if not recovered[index] { continue }
    if recovered[message.anchor else index] { expected.push(message.place) } else { withheld += 1 }
  }

  rng.shuffle(edit lines)
  made = make(Collar { check: crc16_if(has_checksum) }.layout(), as_lines(lines))
  expect places(made) == expected
  expect made.account.lines().count(line => line.starts_with("withheld step")) == withheld
}

// Here the bits that identify a copy are flipped too. No checksum rules out every false position,
// so these are fixed seasons, in which there is none.
test "damage to identities gives no false position, and every reception is accounted for" {
  seed = each(0..100)
  var rng = random.new(seed)
  sent = season(edit rng, true)
  var lines: List<Text> = ["not hex", "FF"]
  for message in sent {
    for _ in 0..rng.below(4) {
      flips: List<Int> = if rng.chance(0.5) { [] } else { [rng.below(32)] }
      lines.push(flip(message.hex, flips))
    }
  }

  layout = Collar {}.layout()
  made = make(layout, as_lines(lines))
  expect places(made).all(found => sent.any(message => message.place == found))
  expect total(made, "receptions:").sum() == lines.size
  expect total(made, "positions:").sum() == total(made, "messages:")[0]

  entries = made.account.lines()
  expect entries.count(line => line.starts_with("lost ")) == total(made, "messages:")[1]
  expect entries.count(line => line.starts_with("stray ")) == total(made, "receptions:")[1]

  rng.shuffle(edit lines)
  expect make(layout, as_lines(lines)) == made
}
