// Whole seasons, checked against where the simulated animals really went.
import random
import ./report
import ./samples { Check, Collar, as_lines, crc16_if, flip }
import ./simulation {
  Sent, place, places, season, sighting, time_text, total, true_places, window_minutes,
}

test "the track is every true position whose message and anchor can be recovered" (
  seed: u32,
  has_checksum: Bool,
) {
  var rng = random.new(seed)
  sent = season(edit rng, Collar { check: crc16_if(has_checksum) }, mix: :plain)
  var lines = List<Text>(), recovered = List<Bool>()
  for message in sent {
    // Each copy has a different bit wrong, so one copy is of no use, and two are tied.
    positions =
      List.filled_by(message.hex.size * 4, at => at).filter(at => at >= message.identifying_bits)
    copies = rng.below(5)
    for position in rng.sample(positions, copies) { lines.push(flip(message.hex, [position])) }
    recovered.push(copies >= 3 or (copies == 2 and has_checksum))
  }

  var expected = List<Sent>(), withheld = 0
  for index, message in sent {
    if not recovered[index] { continue }
    if recovered[message.anchor else index] { expected.push(message) } else { withheld += 1 }
  }

  rng.shuffle(edit lines)
  made = report.make(Collar { check: crc16_if(has_checksum) }.layout(), as_lines(lines))
  expect places(made.track) == true_places(expected)
  expect made.account.lines().count(line => line.starts_with("withheld step")) == withheld
}

// Here the bits that identify a copy are flipped too. No checksum rules out every false position,
// so these are fixed seasons, in which there is none.
test "damage to identities gives no false position, and every reception is accounted for" {
  seed = each(0..100)
  var rng = random.new(seed)
  sent = season(edit rng, Collar {}, mix: :plain)
  var lines: List<Text> = ["not hex", "FF"]
  for message in sent {
    for _ in 0..rng.below(4) {
      flips: List<Int> = if rng.chance(0.5) { [] } else { [rng.below(32)] }
      lines.push(flip(message.hex, flips))
    }
  }

  layout = Collar {}.layout()
  made = report.make(layout, as_lines(lines))
  expect Set.of(true_places(sent)).has_all(Set.of(places(made.track)))
  expect total(made.account, "receptions:").sum() == lines.size
  expect total(made.account, "positions:").sum() == total(made.account, "messages:")[0]

  entries = made.account.lines()
  expect entries.count(line => line.starts_with("lost ")) == total(made.account, "messages:")[1]
  expect entries.count(line => line.starts_with("stray ")) == total(made.account, "receptions:")[1]

  rng.shuffle(edit lines)
  expect report.make(layout, as_lines(lines)) == made
}

// What should become of a message. It has no copies if it was never heard.
data Fate { label: Text, copies: Int, loss: Text?, checksum: Text }

fn Fate.is_recovered(self) -> Bool { @copies > 0 and @loss is none }

// The rows of the track, and the lines of the account in any order.
data Forecast { rows: List<Text> = [], account: List<Text> = [] }

fn forecast(sent: [Sent], fates: [Fate], has_window: Bool) -> Forecast {
  var rows = List<(Int, Int, Text)>(), account = List<Text>(), withheld = 0
  for index, message in sent {
    fate = fates[index]
    if fate.copies == 0 { continue }
    if fate.loss is some(loss) {
      account.push("lost {fate.label} ({fate.copies.with_noun("copy", "copies")}): {loss}")
      continue
    }

    trouble = anchor_trouble(sent, fates, message, has_window)
    for slot, visit in message.visits {
      if trouble is none and visit is some(at) {
        anchor = message.anchor.map(own => fates[own].label) else ""
        row = "{place(message.animal, at)},{fate.label},{anchor},{fate.copies},{fate.checksum}"
        rows.push((message.animal, at.minutes, row))
      } else {
        which = if message.visits.size > 1 { ", position {slot + 1}" } else { "" }
        reason = trouble else "the collar marked it as missing"
        account.push("withheld {fate.label}{which}: {reason}")
        withheld += 1
      }
    }
  }

  voted = fates.sum(fate => fate.copies)
  recovered = fates.count(fate => fate.is_recovered())
  account.push("receptions: {voted} voted, 0 stray, 0 unrecognized, 0 unreadable")
  account.push(
    "messages: {recovered} recovered, {fates.count(fate => fate.copies > 0) - recovered} lost"
  )
  account.push("positions: {rows.size} placed, {withheld} withheld")
  Forecast { rows: rows.sorted().map(row => row.2), account: account.sorted() }
}

fn anchor_trouble(sent: [Sent], fates: [Fate], offset: Sent, has_window: Bool) -> Text? {
  own = try offset.anchor
  if fates[own].is_recovered() and sent[own].visits[0] is not none { return none }
  absence = if has_window { "never arrived within the window" } else { "never arrived" }
  trouble = if fates[own].copies == 0 { absence } else { "couldn't be recovered" }
  "its anchor ({sent[own].name}) {trouble}"
}

// The times at which some copies are heard, in order. Many are at the very ends of the window.
fn hearings(edit rng: random.Rng, message: Sent, copies: Int) -> List<Int> {
  var times = List<Int>()
  for _ in 0..copies {
    delay = if rng.chance(0.5) { window_minutes * rng.below(2) } else { rng.below(window_minutes) }
    times.push(message.first_heard + delay)
  }

  times.sorted()
}

fn label(message: Sent, times: [Int], has_window: Bool) -> Text {
  if not has_window or times.is_empty() { return message.name }
  "{message.name} heard {time_text(times[times.size / 2])}"
}

// The bits that don't identify the message. The last digit is left out, since it may be padding.
fn payload(message: Sent) -> List<Int> {
  List.filled_by(message.hex.size * 4 - 4, at => at)[message.identifying_bits..]
}

fn decoded(
  edit rng: random.Rng,
  collar: Collar,
  has_window: Bool,
  take lines: List<Text>,
) -> Forecast {
  rng.shuffle(edit lines)
  made = report.make(collar.layout(if has_window { "window 2d" } else { "" }), as_lines(lines))
  Forecast {
    rows: made.track.lines()[1..].map(row => "{row}"),
    account: made.account.lines().map(line => "{line}").sorted(),
  }
}

test "every position is in the track at its true place, or in the account with its true reason" (
  seed: u32,
  has_checksum: Bool,
  has_window: Bool,
) {
  var rng = random.new(seed)
  collar = Collar { check: crc16_if(has_checksum) }
  sent = season(edit rng, collar, if has_window { 3 } else { 1 })
  var lines = List<Text>(), fates = List<Fate>()
  for message in sent {
    // Each copy has a different bit wrong, so one copy is of no use, and two are tied.
    times = hearings(edit rng, message, rng.below(5))
    for at, position in rng.sample(payload(message), times.size) {
      lines.push("{time_text(times[at])} {flip(message.hex, [position])}")
    }

    loss: Text? = match (times.size, has_checksum) {
      (1, true) => "it fails its checksum"
      (1, false) => "it takes 2 copies to confirm it (see min-copies)"
      (2, false) => "the vote is tied on 2 bits"
      else => none
    }

    checksum = if not has_checksum {
      "none"
    } else if times.size == 2 {
      "broke tie"
    } else {
      "passed"
    }

    fates.push(Fate {
      label: label(message, times, has_window),
      copies: times.size,
      loss,
      checksum,
    })
  }

  found = decoded(edit rng, collar, has_window, lines)
  expected = forecast(sent, fates, has_window)
  expect found.rows == expected.rows
  expect found.account == expected.account
}

// Up to two copies with an identifying bit wrong, mostly one that leads to another message of the
// season, and up to two other bits. No two have the same other bit wrong, since a vote can't see
// damage that all its copies share. Each comes with the time at which it's heard.
fn strays_of(edit rng: random.Rng, message: Sent) -> List<(Int, Text)> {
  // A battery report is too short to resemble just one original.
  if message.visits.is_empty() { return [] }

  likely: List<Int> = [1, 7, 14, 15, message.identifying_bits - 1]
  spare = rng.sample(payload(message), 4)
  var found = List<(Int, Text)>()
  for at, heard in hearings(edit rng, message, rng.below(3)) {
    wrong = likely.get(rng.below(6)) else rng.below(message.identifying_bits)
    found.push((heard, flip(message.hex, spare[2 * at..][..rng.below(3)] + [wrong])))
  }

  found
}

fn sound_fate(collar: Collar, label: Text, copies: Int) -> Fate {
  Fate { label, copies, loss: none, checksum: if collar.check is none { "none" } else { "passed" } }
}

// Whether the totals count every line, and agree with the rows and entries that were printed.
fn Forecast.adds_up(self, lines: Int) -> Bool {
  entries = ["lost ", "withheld ", "stray ", "unrecognized "].map(
    word => @account.count(line => line.starts_with(word))
  )
  account = @account.join("\n")
  (received, positions) = (total(account, "receptions:"), total(account, "positions:"))
  received.sum() == lines
    and positions[0] == @rows.size
    and entries == [total(account, "messages:")[1], positions[1], received[1], received[2]]
}

test "strays that are outnumbered change nothing in the track, with any checksum or none" (
  seed: u32,
  check: Check?,
) {
  var rng = random.new(seed)
  collar = Collar { check }
  sent = season(edit rng, collar, 1)
  var lines = List<Text>(), fates = List<Fate>(), filed = Map<Text, Int>()
  for message in sent {
    copies = if rng.chance(0.25) { 0 } else { 3 + rng.below(2) }
    fates.push(sound_fate(collar, message.name, copies))
    if copies == 0 { continue }
    lines.grow_by(copies, message.hex)
    for (_, hex) in strays_of(edit rng, message) {
      edit under_identity = filed.get_or_insert(hex[..message.identifying_bits / 4], 0)
      under_identity += 1
      if under_identity <= 2 { lines.push(hex) }
    }
  }

  found = decoded(edit rng, collar, false, lines)
  expect found.rows == forecast(sent, fates, false).rows
  expect found.adds_up(lines.size)
}

// Here strays can outnumber a message's own copies, which are damaged too, and can join two rounds
// of a number. Nothing rules out every false position then, so these are fixed seasons.
test "a crowd of strays costs a few positions, and gives no false one in 350 seasons" {
  check: Check? =
    each(Check.crc16, Check.crc8, Check.crc4, Check.parity, Check.xor8, Check.sum8, none)
  has_window = each(false, true)
  collar = Collar { check }
  var placed = 0, recoverable = 0
  for seed in 0..25 {
    var rng = random.new(u32(seed))
    sent = season(edit rng, collar, if has_window { 3 } else { 1 })
    var lines = List<Text>(), fates = List<Fate>()
    for message in sent {
      times = hearings(edit rng, message, if rng.chance(0.25) { 0 } else { 3 + rng.below(2) })
      fates.push(sound_fate(collar, message.name, times.size))
      if times.is_empty() { continue }
      for at, position in rng.sample(payload(message), times.size) {
        lines.push("{time_text(times[at])} {flip(message.hex, [position])}")
      }

      for (heard, hex) in strays_of(edit rng, message) { lines.push("{time_text(heard)} {hex}") }
    }

    found = decoded(edit rng, collar, has_window, lines)
    true_sightings = Set.of(forecast(sent, fates, has_window).rows.map(row => sighting(row)))
    false_rows = found.rows.filter(row => not true_sightings.has(sighting(row)))
    expect (seed, false_rows.size) == (seed, 0)
    expect found.adds_up(lines.size)
    placed += found.rows.size
    recoverable += true_sightings.size
  }

  // Two messages are both lost if each spoils the other's vote with a stray, or joins its rounds.
  expect 100 * placed >= recoverable * if has_window { 85 } else { 95 }
}
