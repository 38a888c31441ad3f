// Seasons with every kind of message, in which the whole track and the whole account are foretold.
import random
import time
import ./report
import ./samples { Collar, as_lines, flip }

const window_minutes = 2 * 24 * 60

// Where the animal was, in hundred-thousandths of a degree.
data Visit { minutes: Int, lat: Int, lon: Int }

data Sent {
  animal: Int,
  name: Text,
  hex: Text,
  identifying_bits: Int,
  visits: List<Visit?>,  // none where the collar got no fix
  anchor: Int?,          // for an offset, its anchor's index in the season
  first_heard: Int,      // in minutes. Every copy is heard within a window of this.
}

// Each animal uses its four numbers once in every round, in a shuffled order. A number comes round
// again as soon as README.md allows.
fn season(edit rng: random.Rng, model: Collar, rounds: Int) -> List<Sent> {
  var sent = List<Sent>()
  for id in [2, 3, 10] {
    var numbers: List<Int> = [0, 1, 2, 3]
    rng.shuffle(edit numbers)
    for round in 0..rounds {
      for turn, number in numbers {
        minutes = round * (2 * window_minutes + 1) + 1000 * turn
        add_turn(edit sent, edit rng, Collar { ..model, id }, number, minutes)
      }
    }
  }

  sent
}

// Six bits that all change when one bit of an identity does. The short messages carry them, since
// look-alikes are taken for strays on purpose (NOTES.md), and strays.tests covers that.
fn mark(identity: [Int]) -> Int {
  63 * (identity.sum(part => part.to_radix(2, 8).count("1")) % 2)
}

// Adds an anchor, its two steps, its trail and a battery report.
fn add_turn(edit sent: List<Sent>, edit rng: random.Rng, collar: Collar, number: Int, start: Int) {
  minutes = start + rng.below(500)
  lat = if rng.chance(0.1) { 0x1000000 } else { rng.below(16_000_000) - 8_000_000 }
  lon = rng.below(34_000_000) - 17_000_000
  anchor = sent.size
  fix = Sent {
    animal: collar.id,
    name: "fix collar={collar.id} number={number}",
    hex: collar.fix(number, minutes, lat, lon),
    identifying_bits: 16,
    visits: [if lat == 0x1000000 { none } else { Visit { minutes, lat, lon } }],
    anchor: none,
    first_heard: start,
  }

  sent.push(fix)
  for index in 0..2 {
    later = 100 * (1 - index) + 1 + rng.below(90)
    north = rng.below(4000) - 2000
    east = 64 * (rng.below(64) - 32) + mark([collar.id, number, index])
    sent.push(Sent {
      ..fix,
      name: "step collar={collar.id} fix={number} index={index}",
      hex: collar.step(number, index, later, north, east),
      identifying_bits: 20,
      visits: [Visit { minutes: minutes + later, lat: lat + north, lon: lon + east }],
      anchor,
    })
  }

  var legs = List<(Int, Int, Int)>(), visits = List<Visit?>()
  for leg in 0..3 {
    later = 100 * leg + 91 + rng.below(9)
    north = if rng.chance(0.2) { 0x80 } else { rng.below(255) - 127 }
    east = rng.below(256) - 128
    legs.push((later, north, east))
    visit = Visit { minutes: minutes + later, lat: lat + 10 * north, lon: lon + 10 * east }
    visits.push(if north == 0x80 { none } else { visit })
  }

  trail_name = "trail collar={collar.id} from={number}"
  sent.push(Sent { ..fix, name: trail_name, hex: collar.trail(number, legs), visits, anchor })
  battery_name = "battery collar={collar.id} day={number}"
  battery = collar.battery(number, mark([collar.id, number]))
  sent.push(Sent { ..fix, name: battery_name, hex: battery, visits: [] })
}

fn time_text(minutes: Int) -> Text {
  start = time.parse("2026-01-01T00:00:00Z") else panic("that's a time")
  time.format(start + 1m * minutes).replace(".000", "")
}

type Coordinate = Decimal(5)

// How a row of the track begins.
fn place(animal: Int, visit: Visit) -> Text {
  degrees =
    [visit.lat, visit.lon].map(units => Coordinate.units(units).text().without_trailing_zeros())
  "{animal},{time_text(visit.minutes)},{degrees.join(",")}"
}

// What should become of a message. It has no copies if it was never heard.
data Fate { label: Text, copies: Int, loss: Text?, checksum: Text }

fn Fate.is_recovered(self) -> Bool { @copies > 0 and @loss is none }

// The rows of the track, and the lines of the account in any order.
data Forecast { rows: List<Text> = [], account: List<Text> = [] }

fn forecast(sent: [Sent], fates: [Fate], has_window: Bool) -> Forecast {
  var rows = List<(Int, Int, Text)>(), account = List<Text>(), withheld = 0
  for index, message in sent {
    fate = fates[index]
    if fate.copies == 0 { continue }
    if fate.loss is some(loss) {
      account.push("lost {fate.label} ({fate.copies.with_noun("copy", "copies")}): {loss}")
      continue
    }

    trouble = anchor_trouble(sent, fates, message, has_window)
    for slot, visit in message.visits {
      if trouble is none and visit is some(at) {
        anchor = message.anchor.map(own => fates[own].label) else ""
        row = "{place(message.animal, at)},{fate.label},{anchor},{fate.copies},{fate.checksum}"
        rows.push((message.animal, at.minutes, row))
      } else {
        which = if message.visits.size > 1 { ", position {slot + 1}" } else { "" }
        reason = trouble else "the collar marked it as missing"
        account.push("withheld {fate.label}{which}: {reason}")
        withheld += 1
      }
    }
  }

  voted = fates.sum(fate => fate.copies)
  recovered = fates.count(fate => fate.is_recovered())
  account.push("receptions: {voted} voted, 0 stray, 0 unrecognized, 0 unreadable")
  account.push(
    "messages: {recovered} recovered, {fates.count(fate => fate.copies > 0) - recovered} lost"
  )
  account.push("positions: {rows.size} placed, {withheld} withheld")
  Forecast { rows: rows.sorted().map(row => row.2), account: account.sorted() }
}

fn anchor_trouble(sent: [Sent], fates: [Fate], offset: Sent, has_window: Bool) -> Text? {
  own = try offset.anchor
  if fates[own].is_recovered() and sent[own].visits[0] is not none { return none }
  absence = if has_window { "never arrived within the window" } else { "never arrived" }
  trouble = if fates[own].copies == 0 { absence } else { "couldn't be recovered" }
  "its anchor ({sent[own].name}) {trouble}"
}

// The times at which some copies are heard, in order. Many are at the very ends of the window.
fn hearings(edit rng: random.Rng, message: Sent, copies: Int) -> List<Int> {
  var times = List<Int>()
  for _ in 0..copies {
    delay = if rng.chance(0.5) { window_minutes * rng.below(2) } else { rng.below(window_minutes) }
    times.push(message.first_heard + delay)
  }

  times.sorted()
}

fn label(message: Sent, times: [Int], has_window: Bool) -> Text {
  if not has_window or times.is_empty() { return message.name }
  "{message.name} heard {time_text(times[times.size / 2])}"
}

// The bits that don't identify the message. The last digit is left out, since it may be padding.
fn payload(message: Sent) -> List<Int> {
  List.filled_by(message.hex.size * 4 - 4, at => at)[message.identifying_bits..]
}

fn decoded(
  edit rng: random.Rng,
  collar: Collar,
  has_window: Bool,
  take lines: List<Text>,
) -> Forecast {
  rng.shuffle(edit lines)
  made = report.make(collar.layout(if has_window { "window 2d" } else { "" }), as_lines(lines))
  Forecast {
    rows: made.track.lines()[1..].map(row => "{row}"),
    account: made.account.lines().map(line => "{line}").sorted(),
  }
}

test "every position is in the track at its true place, or in the account with its true reason" (
  seed: u32,
  has_checksum: Bool,
  has_window: Bool,
) {
  var rng = random.new(seed)
  collar = Collar { has_checksum }
  sent = season(edit rng, collar, if has_window { 3 } else { 1 })
  var lines = List<Text>(), fates = List<Fate>()
  for message in sent {
    // Each copy has a different bit wrong, so one copy is of no use, and two are tied.
    times = hearings(edit rng, message, rng.below(5))
    for at, position in rng.sample(payload(message), times.size) {
      lines.push("{time_text(times[at])} {flip(message.hex, [position])}")
    }

    loss: Text? = match (times.size, has_checksum) {
      (1, true) => "it fails its checksum"
      (1, false) => "it takes 2 copies to confirm it (see min-copies)"
      (2, false) => "the vote is tied on 2 bits"
      else => none
    }

    checksum = if not has_checksum {
      "none"
    } else if times.size == 2 {
      "broke tie"
    } else {
      "passed"
    }

    fates.push(Fate {
      label: label(message, times, has_window),
      copies: times.size,
      loss,
      checksum,
    })
  }

  found = decoded(edit rng, collar, has_window, lines)
  expected = forecast(sent, fates, has_window)
  expect found.rows == expected.rows
  expect found.account == expected.account
}
