// Simulated seasons, and helpers that read what the program made of them. Like the sample collar,
// they use none of the program's code.
import random
import time
import ./samples { Collar }

pub const window_minutes = 2 * 24 * 60

// Where the animal was, in hundred-thousandths of a degree.
pub data Visit { minutes: Int, lat: Int, lon: Int }

pub data Sent {
  animal: Int,
  name: Text,
  hex: Text,
  identifying_bits: Int,
  visits: List<Visit?>,  // none where the collar got no fix
  anchor: Int?,          // for an offset, its anchor's index in the season
  first_heard: Int,      // in minutes. Every copy is heard within a window of this.
}

// A plain season has just fixes and steps, each of which holds one position.
pub type Mix = plain | every_kind

// Each animal uses its four numbers once in every round, in a shuffled order. A number comes round
// again as soon as README.md allows.
pub fn season(
  edit rng: random.Rng,
  model: Collar,
  rounds: Int = 1,
  mix: Mix = :every_kind,
) -> List<Sent> {
  var sent = List<Sent>()
  for id in [2, 3, 10] {
    var numbers: List<Int> = [0, 1, 2, 3]
    rng.shuffle(edit numbers)
    for round in 0..rounds {
      for turn, number in numbers {
        minutes = round * (2 * window_minutes + 1) + 1000 * turn
        add_turn(edit sent, edit rng, Collar { ..model, id }, number, minutes, mix)
      }
    }
  }

  sent
}

// Six bits that all change when one bit of an identity does. The short messages carry them, since
// look-alikes are taken for strays on purpose (NOTES.md), and strays.tests covers that.
fn mark(identity: [Int]) -> Int {
  63 * (identity.sum(part => part.to_radix(2, 8).count("1")) % 2)
}

// Adds an anchor, its two steps, and unless it's plain, its trail and a battery report.
fn add_turn(
  edit sent: List<Sent>,
  edit rng: random.Rng,
  collar: Collar,
  number: Int,
  start: Int,
  mix: Mix,
) {
  minutes = start + rng.below(500)
  has_no_fix = mix is :every_kind and rng.chance(0.1)
  lat = if has_no_fix { 0x1000000 } else { rng.below(16_000_000) - 8_000_000 }
  lon = rng.below(34_000_000) - 17_000_000
  anchor = sent.size
  fix = Sent {
    animal: collar.id,
    name: "fix collar={collar.id} number={number}",
    hex: collar.fix(number, minutes, lat, lon),
    identifying_bits: 16,
    visits: [if has_no_fix { none } else { Visit { minutes, lat, lon } }],
    anchor: none,
    first_heard: start,
  }

  sent.push(fix)
  for index in 0..2 {
    later = 100 * (1 - index) + 1 + rng.below(90)
    north = rng.below(4000) - 2000
    east = match mix {
      :plain => rng.below(4000) - 2000
      :every_kind => 64 * (rng.below(64) - 32) + mark([collar.id, number, index])
    }

    sent.push(Sent {
      ..fix,
      name: "step collar={collar.id} fix={number} index={index}",
      hex: collar.step(number, index, later, north, east),
      identifying_bits: 20,
      visits: [Visit { minutes: minutes + later, lat: lat + north, lon: lon + east }],
      anchor,
    })
  }

  if mix is :plain { return }

  var legs = List<(Int, Int, Int)>(), visits = List<Visit?>()
  for leg in 0..3 {
    later = 100 * leg + 91 + rng.below(9)
    north = if rng.chance(0.2) { 0x80 } else { rng.below(255) - 127 }
    east = rng.below(256) - 128
    legs.push((later, north, east))
    visit = Visit { minutes: minutes + later, lat: lat + 10 * north, lon: lon + 10 * east }
    visits.push(if north == 0x80 { none } else { visit })
  }

  trail_name = "trail collar={collar.id} from={number}"
  sent.push(Sent { ..fix, name: trail_name, hex: collar.trail(number, legs), visits, anchor })
  battery_name = "battery collar={collar.id} day={number}"
  battery = collar.battery(number, mark([collar.id, number]))
  sent.push(Sent { ..fix, name: battery_name, hex: battery, visits: [] })
}

pub fn time_text(minutes: Int) -> Text {
  start = time.parse("2026-01-01T00:00:00Z") else panic("that's a time")
  time.format(start + 1m * minutes).replace(".000", "")
}

type Coordinate = Decimal(5)

// How a row of the track begins.
pub fn place(animal: Int, visit: Visit) -> Text {
  degrees =
    [visit.lat, visit.lon].map(units => Coordinate.units(units).text().without_trailing_zeros())
  "{animal},{time_text(visit.minutes)},{degrees.join(",")}"
}

// How the rows of these messages begin, in the track's order.
pub fn true_places(sent: [Sent]) -> List<Text> {
  visits = sent.flat_map(message => message.visits.filter_map(visit => (message.animal, try visit)))
  visits
    .sorted_by(((animal, visit)) => (animal, visit.minutes))
    .map(((animal, visit)) => place(animal, visit))
}

// How each row of a track begins.
pub fn places(track: Str) -> List<Text> {
  track.lines()[1..].map(row => row.split(',').list()[..4].join(","))
}

// A row's animal, time and place, and the name of its message.
pub fn sighting(row: Str) -> Text { row.split(',').list()[..5].join(",").cut_text(" heard").0 }

// The numbers in the line of totals that begins with `name`.
pub fn total(account: Str, name: Str) -> List<Int> {
  line = account.lines().first_where(line => line.starts_with(name)) else panic("it's printed")
  line.words().filter_map(word => word.to_int())
}
