// Repeated lines, deployments and duplicates, over whole seasons.
import random
import time
import ./deployments_file
import ./notation
import ./samples { Collar, as_lines, crc16_if, flip }
import ./simulation { places, season, total }

// A line for a reception that was heard some minutes into a day, in any of the ways to write it.
fn spelled(edit rng: random.Rng, minute: Int, hex: Str) -> Text {
  (hour, zone) = [(12, "Z"), (12, ".000z"), (14, "+02:00"), (7, "-05:00")][rng.below(4)]
  digits = if rng.chance(0.5) { hex.lower_ascii() } else { hex.upper_ascii() }
  cut = rng.below(hex.size)
  ending = if rng.chance(0.2) { " # again" } else { "" }
  "{" ".repeat(rng.below(2))}2026-01-05T{hour.zero_pad(2)}:{minute.zero_pad(2)}:00{zone} {digits[..cut]} {digits[cut..]}{ending}"
}

test "repeats of timed lines only change their own count, however they are written" (
  seed: u32,
  has_checksum: Bool,
  has_window: Bool,
) {
  var rng = random.new(seed), first = List<Text>(), again = List<Text>()
  for hex in season(edit rng, Collar { check: crc16_if(has_checksum) }, mix: :plain)
        .map(message => message.hex)
      + ["FF", "EE"] {
    for minute in 0..rng.below(4) {
      damaged = flip(hex, List.filled_by(rng.below(3), _ => rng.below(4 * hex.size)))
      first.push(spelled(edit rng, minute, damaged))
      for _ in 0..rng.below(3) { again.push(spelled(edit rng, minute, damaged)) }
    }
  }

  // Two messages can be damaged into the same bits, so the first download may have repeats too.
  layout =
    Collar { check: crc16_if(has_checksum) }.layout(if has_window { "window 2d" } else { "" })
  once = make(layout, as_lines(first))
  twice = make(layout, as_lines(first + again))
  expect twice.track == once.track
  expect without_count_of_repeats(twice) == without_count_of_repeats(once)
  expect total(once.account, "receptions:").sum() == first.size
  expect total(twice.account, "receptions:").sum() == first.size + again.size
}

fn without_count_of_repeats(made: Report) -> List<Text> {
  made.account.lines().map(line => "{line.cut_text(" unreadable, ").0.trim_suffix(" unreadable")}")
}

// A row of a deployments file. Its times are as the track prints them, so they compare as text.
data Fitting { animal: Text, collar: Int, start: Text, end: Text }

fn Fitting.holds(self, time: Str) -> Bool { @start <= time and (@end.is_empty() or time < @end) }

// Its line in the account, given the cells of the track.
fn Fitting.summary(self, track: [List<Text>]) -> Text {
  times = track.filter(row => row[0] == @animal and @holds(row[1])).map(row => row[1])
  span = if times.is_empty() { "" } else { ", {times[0]} to {times[times.size - 1]}" }
  "deployment {@animal} (collar {@collar}): {times.size} placed{span}"
}

// Every deployment begins and ends at one of `times`. Collar 10 has none, and collar 11 is silent.
fn fittings(edit rng: random.Rng, times: [Text]) -> List<Fitting> {
  var rows = List<Fitting>()
  for _ in 0..rng.below(20) {
    row = Fitting {
      animal: ["Ada", "Ada B", "Bo", "ada"][rng.below(4)],
      collar: [2, 3, 11][rng.below(3)],
      start: times[rng.below(times.size)],
      end: if rng.chance(0.1) { "" } else { times[rng.below(times.size)] },
    }

    rivals = rows.filter(other => other.animal == row.animal or other.collar == row.collar)
    is_free = not times.any(time => row.holds(time) and rivals.any(other => other.holds(time)))
    if row.holds(row.start) and is_free { rows.push(row) }
  }

  rows
}

fn deployments_of(rows: [Fitting]) -> Deployments {
  lines = rows.map(row => "{row.animal},{row.collar},{row.start},{row.end}\n")
  deployments_file.parse("animal,collar,start,end\n{lines.join("")}")
}

test "deployments only share out the track's rows, in whatever order they are given" (seed: u32) {
  var rng = random.new(seed)
  layout = Collar {}.layout()
  sent = season(edit rng, Collar {}, mix: :plain)
  lines = as_lines(rng.sample(sent, 30).map(message => message.hex))
  plain = make(layout, lines)
  cells = plain.track.lines()[1..].map(row => row.split(',').map(cell => "{cell}"))
  var rows = fittings(edit rng, cells.map(row => row[1]))

  // The track is cut by hand, a row at a time.
  var listed = List<List<Text>>(), withheld = List<Text>()
  for row in cells {
    own = rows.filter(fitting => "{fitting.collar}" == row[0])
    if own.first_where(fitting => fitting.holds(row[1])) is some(fitting) {
      listed.push([fitting.animal] + row[1..])
    } else {
      reason = if own.is_empty() { "has no deployment" } else { "wasn't on an animal at {row[1]}" }
      withheld.push("withheld {row[4]}: collar {row[0]} {reason}")
    }
  }

  listed.sort_by(row => (row[0][..], row[1][..]))
  summaries = rows.sorted_by(row => (row.animal[..], row.start[..])).map(row => row.summary(listed))

  made = make(layout, lines, deployments_of(rows))
  expect made.track.lines()[1..].join("\n") == listed.map(row => row.join(",")).join("\n")

  before = plain.account.lines().map(line => "{line}")
  entries = before.size - 3
  positions = "positions: {listed.size} placed, {total(plain.account, "positions:")[1] + withheld.size} withheld"
  expect made.account.lines().map(line => "{line}")
    == before[..entries] + withheld + summaries + before[entries..entries + 2] + [positions]

  rng.shuffle(edit rows)
  expect make(layout, lines, deployments_of(rows)) == made
}

test "a position goes by its exact time, and not by the one that's printed" {
  layout = notation.parse(Collar {}.layout_text().replace("21 scale 60", "21 scale 0.000000001"))
  change = "2026-01-01T00:00:00.000000002Z"
  rows = [
    Fitting { animal: "Ada", collar: 7, start: "2026-01-01T00:00:00Z", end: change },
    Fitting { animal: "Bo", collar: 7, start: change, end: "" },
  ]
  lines = as_lines([Collar {}.fix(1, 1, 100_000, 0), Collar {}.fix(2, 2, 200_000, 0)])
  expect places(make(layout, lines, deployments_of(rows)).track)
    == ["Ada,2026-01-01T00:00:00Z,1,0", "Bo,2026-01-01T00:00:00Z,2,0"]
}

test "a name is quoted just if it holds a comma or a quote" {
  expect name_cell("a,b") == `"a,b"` and name_cell(`5"`) == `"5"""`
  name = each("Ada B", "=1", "#2", "Zo\u{eb}; 'Z'")
  expect name_cell(name) == name
}

// A message's name, and when the first of its timed copies was heard.
data Arrival { name: Text, minute: Int? }

// Returns the lines, and the messages by collar, kind and name. Positions crowd into a few minutes,
// and a trail's longitudes give its positions' numbers.
fn crowded_season(edit rng: random.Rng, has_window: Bool) -> (List<Text>, List<Arrival>) {
  var lines = List<Text>(), arrivals = List<Arrival>()
  for id in [2, 3, 10] {
    collar = Collar { id }
    var sent = List<(Text, Text)>()
    for number in 0..3 {
      hex = collar.fix(number, rng.below(4), rng.below(999), 0)
      sent.push(("fix collar={id} number={number}", hex))
    }

    for index in 0..6 {
      hex = collar.step(index / 2, index, rng.below(4) - 1, rng.below(999), 0)
      sent.push(("step collar={id} fix={index / 2} index={index}", hex))
    }

    for number in 0..3 {
      legs = List.filled_by(3, slot => (rng.below(4), rng.below(99), slot + 1))
      sent.push(("trail collar={id} from={number}", collar.trail(number, legs)))
    }

    for (name, hex) in sent {
      var minutes = List<Int>()
      for _ in 0..rng.below(4) {
        if has_window or rng.chance(0.6) {
          minutes.push(rng.below(5))
          lines.push(spelled(edit rng, minutes[minutes.size - 1], hex))
        } else {
          lines.push(hex)
        }
      }

      arrivals.push(Arrival { name, minute: minutes.min() })
    }
  }

  (lines, arrivals)
}

// A row of a crowded season's track. `sent` is its message's place among the arrivals.
data Row { cells: List<Text>, name: Text, copies: Int, minute: Int?, sent: Int }

fn Row.of(line: Str, arrivals: [Arrival]) -> Row {
  cells = line.split(',').map(cell => "{cell}")
  sent =
    arrivals.find_where(one => one.name == cells[4].cut_text(" heard").0) else panic("it was sent")
  number = if cells[4].starts_with("trail") { ", position {cells[3].last_bytes(1)}" } else { "" }
  copies = cells[6].to_int() else panic("that's a count")
  Row { name: cells[4] + number, cells, copies, minute: arrivals[sent].minute, sent }
}

// Each rule in turn narrows the rows down, if any of them meets it.
fn best_of(rows: [Row]) -> Row {
  var left = copy rows
  if left.any(row => row.cells[5].is_empty()) { left.retain(row => row.cells[5].is_empty()) }
  most = left.map(row => row.copies).max()
  left.retain(row => row.copies == most)
  earliest = left.filter_map(row => row.minute).min()
  left.retain(row => row.minute == earliest)
  for kind in ["fix", "step", "trail"] {
    if left.any(row => row.name.starts_with(kind)) {
      left.retain(row => row.name.starts_with(kind))
    }
  }

  sent = left.map(row => row.sent).min()
  left.retain(row => row.sent == sent)
  left.min_by(row => row.name[..]) else panic("one is left")
}

// The text with each minute of a crowded season taking `tick`. The times are cut to `precision`.
fn retimed(text: Str, tick: Duration, precision: Duration = 1ms) -> Text {
  start = time.parse("2026-01-01T00:00:00Z") else panic("that's a time")
  var changed: Text = copy text
  for minute in -1..7 {
    micros = (tick * minute).micros()
    cut = micros - micros.floor_mod(precision.micros())
    second = time.format(start + 1s * cut.floor_div(1_000_000)).trim_suffix(".000Z")
    fraction = cut.floor_mod(1_000_000).zero_pad(6).trim_suffix("000")
    changed = changed.replace(
      time.format(start + 1m * minute).replace(".000", ""),
      "{second}.{fraction}Z".replace(".000Z", "Z"),
    )
  }

  changed
}

// The season is weeded in minutes, and decoded with a tick that may be less than a millisecond.
test "dropping duplicates gives the track that's weeded by hand, in any order of the input" (
  seed: u32,
  has_window: Bool,
  has_deployments: Bool,
) {
  var rng = random.new(seed)
  settings = if has_window { "window 2d" } else { "" }
  (tick, scale) = [(1m, "60"), (400us, "0.0004"), (100us, "1/10000")][rng.below(3)]
  (lines, arrivals) = crowded_season(edit rng, has_window)
  times = List.filled_by(6, minute => "2026-01-01T00:0{minute}:00Z")
  fitted = fittings(edit rng, times).sorted_by(row => (row.animal[..], row.start[..]))
  in_minutes: Deployments? = if has_deployments { deployments_of(fitted) } else { none }
  plain = make(Collar {}.layout(settings), as_lines(lines), in_minutes)

  rows = plain.track.lines()[1..].map(line => Row.of(line, arrivals))
  var kept = List<List<Text>>(), withheld = List<Text>()
  for _, rivals in rows.group_by(row => retimed(row.cells[..2].join(","), tick)) {
    winner = best_of(rivals)
    kept.push(winner.cells)
    var left = rivals.filter(row => row != winner)
    while not left.is_empty() {
      next = best_of(left)
      withheld.push("withheld {next.name}: same time as {winner.name}")
      left.retain(row => row != next)
    }
  }

  summaries = fitted.filter(_ => has_deployments).map(fitting => fitting.summary(kept))
  before = plain.account.lines().map(line => "{line}")
  entries = before.size - 3 - summaries.size
  positions = "positions: {kept.size} placed, {total(plain.account, "positions:")[1] + withheld.size} withheld"

  account = before[..entries] + withheld + summaries + before.last_items(3)[..2] + [positions]

  layout = notation.parse(Collar {}.layout_text(settings).replace("scale 60", "scale {scale}"))
  refitted = fitted.map(row => Fitting {
    ..row,
    start: retimed(row.start, tick, 1us),
    end: retimed(row.end, tick, 1us),
  })

  worn = in_minutes.map(_ => deployments_of(refitted))
  made = make(layout, as_lines(lines), worn, no_duplicates: true)
  expect made.track.lines()[1..].join("\n")
    == retimed(kept.map(row => row.join(",")).join("\n"), tick)
  expect made.account.lines().join("\n") == retimed(account.join("\n"), tick)

  var shuffled = copy lines
  rng.shuffle(edit shuffled)
  expect make(layout, as_lines(shuffled), worn, no_duplicates: true) == made
}

test "duplicates go by the times that are printed, which are rounded down" {
  text = Collar {}.layout_text().replace("21 scale 60", "21 scale 0.000000001")
  (epoch, next) =
    each(("2026-01-01", "2026-01-01T00:00:00.001Z"), ("1960-01-01", "1960-01-01T00:00:00.001Z"))
  layout = notation.parse(text.replace("2026-01-01", epoch))
  lines = [(1, 999_999), (2, 0), (3, 1_000_000)].map(
    ((number, nanos)) => Collar {}.fix(number, nanos, number, 0)
  )
  expect places(make(layout, as_lines(lines), no_duplicates: true).track)
    == ["7,{epoch}T00:00:00Z,0.00001,0", "7,{next},0.00003,0"]
}

test "among duplicates from two collars, the earlier kind wins before the lower name" {
  layout = notation.parse(Collar {}.layout_text().replace("scale 60", "scale 0.0001"))
  (fitted, changed) = ("2026-01-01T00:00:00.001Z", "2026-01-01T00:00:00.0015Z")
  rows = [
    Fitting { animal: "Ada", collar: 2, start: fitted, end: changed },
    Fitting { animal: "Ada", collar: 3, start: changed, end: "" },
  ]
  (first, second) = (Collar { id: 2 }, Collar { id: 3 })
  lines = [
    first.fix(1, 0, 0, 0),
    first.trail(1, [(10, 1, 0), (11, 2, 0), (12, 3, 0)]),
    second.fix(1, 0, 0, 0),
    second.step(1, 0, 19, 4, 0),
  ]
  expect places(make(layout, as_lines(lines), deployments_of(rows), no_duplicates: true).track)
    == ["Ada,{fitted},0.00004,0"]
}
