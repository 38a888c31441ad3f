import random
import ./notation
import ./report
import ./samples { Collar, as_lines, flip, heard_on }
import ./simulation { sighting }

fn sightings(layout: Layout, lines: [Text]) -> List<Text> {
  report.make(layout, as_lines(lines)).track.lines()[1..].map(row => sighting(row))
}

// Any message may go unheard, apart from both rounds of the first three anchors.
test "a collar whose numbers plainly wrap gets no position where the animal never was" (seed: u32) {
  var rng = random.new(seed), lines = List<Text>(), truth = Set<Text>()
  collar = Collar {}
  layout = collar.layout()
  for turn in 0..24 {
    (round, number) = (turn / 12, turn % 12)
    fix = collar.fix(number, 1000 * turn, rng.below(8_000_000), rng.below(17_000_000))
    step = collar.step(number, rng.below(16), 60, rng.below(2000), rng.below(2000))
    truth.extend(sightings(layout, [fix, step]))
    lines.grow_by(if number < 3 { 1 + round } else { rng.below(3) }, fix)
    lines.grow_by(rng.below(3), step)
  }

  expect sightings(layout, lines).filter(found => not truth.has(found)) == []
}

// Battery reports are a second kind of anchor here, and trails count from them.
fn two_kinds(settings: Str, are_rounds_apart: Bool) -> Layout {
  (minutes, volts) = if are_rounds_apart { ("minutes", "volts") } else { ("", "") }
  text = Collar {}.layout_text(settings)
    .replace("identify number", "identify number {minutes}")
    .replace("other battery", "anchor battery")
    .replace("identify day", "identify day {volts}\nposition day volts volts")
    .replace("from fix number=from", "from battery day=from")
  notation.parse(text) catch e { panic("{e}") }
}

type Heard = not_at_all | damaged | in_one_round | in_two_rounds

fn anchor_lines(collar: Collar, kind: Str, number: Int, heard: Heard) -> List<Text> {
  rounds = [1, 62].map(at => if kind == "fix" {
    collar.fix(number, at, at, at)
  } else {
    collar.battery(number, at)
  })

  match heard {
    :not_at_all => []
    :damaged => [flip(rounds[0], [24, 25, 26, 27])]
    :in_one_round => [rounds[0]]
    :in_two_rounds => [rounds[0], rounds[0], rounds[1]]
  }
}

test "reuse is judged for each animal and kind of anchor, and other reasons come first" (
  seed: u32,
  is_window_none: Bool,
  are_rounds_apart: Bool,
) {
  var rng = random.new(seed), lines = List<Text>()
  var reasons = List<Text>(), warnings = List<Text>(), placed = 0
  for id in [2, 3, 10] {
    collar = Collar { id }
    for (kind, field, slots) in [("fix", "number", 1), ("battery", "day", 3)] {
      fates = List.filled_by(8, _ => Heard.all[rng.below(4)])
      twice = fates.count(heard => heard is :in_two_rounds)
      is_reused = not is_window_none and twice * (1 + Int(are_rounds_apart)) >= 3
      if is_reused {
        warnings.push("warning: animal {id} seems to reuse the numbers of {kind} (see window)")
      }

      placed += fates.count(heard => heard is :in_one_round) + 2 * twice * Int(are_rounds_apart)
      for number, heard in fates {
        lines.extend(anchor_lines(collar, kind, number, heard))
        legs = List.filled(3, (1, 1, 1))
        lines.push(
          if kind == "fix" { collar.step(number, 0, 1, 1, 1) } else { collar.trail(number, legs) }
        )
        reason: Text? = match heard {
          :not_at_all => "never arrived"
          :in_two_rounds if are_rounds_apart => "could be any of several messages"
          :damaged | :in_two_rounds => "couldn't be recovered"
          :in_one_round if is_reused => "may be from another round of its number (see window)"
          :in_one_round => none
        }

        if reason is some(text) {
          reasons.grow_by(slots, "its anchor ({kind} collar={id} {field}={number}) {text}")
        } else {
          placed += slots
        }
      }
    }
  }

  rng.shuffle(edit lines)
  layout = two_kinds(if is_window_none { "window none" } else { "" }, are_rounds_apart)
  made = report.make(layout, as_lines(lines))
  account: List<Text> = made.account.lines().map(line => "{line}")
  withheld = account.filter(line => line.starts_with("withheld"))
  expect withheld.map(line => "{line.cut_text(": ").1 else ""}") == reasons
  expect made.track.lines().size == 1 + placed
  expect account.filter(line => line.starts_with("warning")) == warnings
  expect account[..account.size - 3].last_items(warnings.size) == warnings
}

const two_links = """
  min-copies 1
  anchor fix
    field collar 8
    field number 8
    field day 8
    animal collar
    identify number day
    position day day day
  offset step
    field collar 8
    field number 8
    animal collar
    identify number
    from fix number=number
    position number number number
  offset hop
    field collar 8
    field day 8
    field spare 16
    animal collar
    identify day
    from fix day=day
    position day day day
  """

fn is_warned_of(layout: Layout, lines: [Text]) -> Bool {
  report.make(layout, as_lines(lines)).account.contains("warning")
}

test "any `from` line can show an anchor's reuse, and each anchor counts once" {
  layout = notation.parse(two_links)
  expect is_warned_of(layout, ["070303", "07030C", "070C0C"])
  expect not is_warned_of(layout, ["070303", "07030C", "070C30"])
  expect not is_warned_of(layout, ["070303", "07030C", "0B0303", "0B030C"])
}

// Each round of a number is a message of its own here, and is heard on one day. Its offset is heard
// on that day too.
test "under a window, anchors that are heard within it of each other get a warning, and no more" (
  seed: u32,
) {
  var rng = random.new(seed), lines = List<Text>(), warnings = List<Text>(), placed = 0
  window = 1 + rng.below(8)
  for id in [2, 3, 10] {
    collar = Collar { id }
    var evidence = 0
    for number in 0..4 {
      days = List.filled_by(rng.below(4), _ => 1 + rng.below(31))
      for round, day in days {
        lines.push(heard_on(day, collar.fix(number, rng.below(999) * 4 + round, 0, 0)))
        is_shared = days.count(other => (other - day).abs() <= window) >= 2
        evidence += Int(is_shared)
        placed += 1
        if not is_shared {
          lines.push(heard_on(day, collar.step(number, 0, 1, 1, 1)))
          placed += 1
        }
      }
    }

    if evidence >= 3 {
      warnings.push(
        "warning: animal {id} seems to reuse the numbers of fix within the window (try a shorter one)"
      )
    }
  }

  rng.shuffle(edit lines)
  made = report.make(two_kinds("window {window}d", true), as_lines(lines))
  account: List<Text> = made.account.lines().map(line => "{line}")
  expect account[..account.size - 3] == warnings
  expect made.track.lines().size == 1 + placed
}

test "anchors that are lost to reuse get a warning, unless the layout says `window none`" {
  collar = Collar {}
  lines = List
    .filled_by(3, number => anchor_lines(collar, "fix", number, :in_two_rounds))
    .flat_map(copies => copies)
  timed = List.filled_by(lines.size, at => heard_on(1 + at, lines[at]))
  layout = collar.layout(each("", "window 30d"))
  expect is_warned_of(layout, timed) and not is_warned_of(layout, timed[3..])
  expect not is_warned_of(collar.layout("window none"), timed)
}
