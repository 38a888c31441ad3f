import ./notation
import ./samples { Collar, flip, heard_on }

const collar = Collar {}

// The points, and then the reasons for what was withheld.
fn tracks_of(layout: Layout, lines: [Text]) -> List<Text> {
  tracks = build(layout, messages.gathered(layout, lines).messages)
  points = tracks.points.map(point => {
    latitude = position.degrees_text(point.position.latitude)
    longitude = position.degrees_text(point.position.longitude)
    "{point.collar} {position.time_text(point.position.time)} {latitude} {longitude}"
  })

  points + tracks.withheld.map(withheld => match withheld.reason {
    :flaw(flaw, _) => "{flaw.name}"
    :anchor(_, trouble) => "{trouble.name}"
    :reused(_, _) => "reused"
  })
}

test "anchors come out by animal, and then by time" {
  lines = [
    Collar { id: 10 }.fix(1, 0, 0, 0),
    collar.fix(1, 1440, 6_112_345, -14_954_321),
    collar.fix(2, 90, -100, 20_000_000),
    collar.battery(1),
  ]
  expect tracks_of(collar.layout(), lines) == [
    "7 2026-01-01T01:30:00Z -0.001 -160",
    "7 2026-01-02T00:00:00Z 61.12345 -149.54321",
    "10 2026-01-01T00:00:00Z 0 0",
  ]
}

test "an anchor with no fix, or beyond the pole, is withheld" {
  lines = [collar.fix(1, 0, 0x1000000, 0), collar.fix(2, 0, 9_000_001, 0)]
  expect tracks_of(collar.layout(), lines) == ["no_fix", "impossible"]
}

test "an offset that says it has no anchor isn't added to the one with that number" {
  layout = notation.parse(collar.layout_text().replace("field fix 8", "field fix 8 missing 255"))
  expect tracks_of(layout, [collar.fix(255, 0, 0, 0), collar.step(255, 0, 5, 5, 5)])
    == ["7 2026-01-01T00:00:00Z 0 0", "no_fix"]
}

test "any field's marker withholds the positions that it's a part of, or else all of them" {
  fields: List<(Text, Int)> = [
    ("valid", 1),
    ("collar", 7),
    ("number", 2),
    ("t", 3),
    ("north", 4),
    ("east", 5),
    ("u", 6),
    ("west", 8),
  ]
  marked = each(0..fields.size)
  is_marker_sent = each(false, true)
  var text = "min-copies 1\nanchor fix\nfield collar 8\nfield n 8\n"
  text.add("animal collar\nidentify n\nposition n n n\noffset pair\n")
  for index, (name, value) in fields {
    marker = if index == marked { " missing {if is_marker_sent { value } else { 99 }}" } else { "" }
    text.add("field {name} 8{marker}\n")
  }

  text.add("animal collar\nidentify number\nfrom fix n=number\n")
  text.add("position t north east\nposition u north west\n")
  found = tracks_of(notation.parse(text), ["0702", fields.map(field => field.1.hex(2)).join("")])

  (first, second) = ("7 1970-01-01T00:00:05Z 6 7", "7 1970-01-01T00:00:08Z 6 10")
  expected: List<Text> = match fields[marked].0 {
    _ if not is_marker_sent => [first, second]
    "t" | "east" => [second, "no_fix"]
    "u" | "west" => [first, "no_fix"]
    else => ["no_fix", "no_fix"]
  }

  expect found[1..] == expected
}

test "an offset is added to the anchor that it names, and not to the latest" {
  lines = [
    collar.fix(1, 60, 1_000_000, 17_999_990),
    collar.fix(2, 120, 5_000_000, 5_000_000),
    collar.step(1, 0, 90, -5, 20),
    collar.step(2, 0, -30, 1, 2),
  ]
  expect tracks_of(collar.layout(), lines) == [
    "7 2026-01-01T01:00:00Z 10 179.9999",
    "7 2026-01-01T01:30:00Z 50.00001 50.00002",
    "7 2026-01-01T02:00:00Z 50 50",
    "7 2026-01-01T02:30:00Z 9.99995 -179.9999",
  ]
}

test "an offset doesn't borrow another anchor, or another animal's" {
  lines = [collar.fix(1, 0, 0, 0), Collar { id: 8 }.fix(2, 0, 0, 0), collar.step(2, 0, 5, 5, 5)]
  expect tracks_of(collar.layout(), lines)
    == ["7 2026-01-01T00:00:00Z 0 0", "8 2026-01-01T00:00:00Z 0 0", "never_arrived"]
}

test "an offset is withheld if its anchor was lost or has no position" {
  step = collar.step(1, 0, 5, 5, 5)
  expect tracks_of(collar.layout(), [flip(collar.fix(1, 0, 0, 0), [50]), step]) == ["not_recovered"]
  expect tracks_of(collar.layout(), [collar.fix(1, 0, 0x1000000, 0), step])
    == ["no_fix", "not_recovered"]
}

test "an offset is withheld if two anchors have its number, even if one was lost" {
  layout = notation.parse(collar.layout_text().replace("identify number", "identify minutes"))
  first = collar.fix(1, 0, 0, 0)
  second = collar.fix(1, 1440, 100_000, 0)
  step = collar.step(1, 0, 5, 5, 5)
  expect tracks_of(layout, [first, second, step])
    == ["7 2026-01-01T00:00:00Z 0 0", "7 2026-01-02T00:00:00Z 1 0", "ambiguous"]
  expect tracks_of(layout, [
    first,
    flip(second, [15]),
    flip(second, [70, 71]),
    flip(second, [70]),
    step,
  ]) == ["7 2026-01-01T00:00:00Z 0 0", "ambiguous"]
}

test "an offset is withheld if an anchor was outvoted, though none of its copies is whole" {
  spring = collar.fix(1, 60, 6_100_000, 200)
  autumn = collar.fix(1, 250_000, 5_500_000, 9000)
  lines = List.filled(4, spring) + List.filled_by(3, index => flip(autumn, [40 + index]))
  expect tracks_of(collar.layout(), lines + [collar.step(1, 0, 30, 5, 5)]) == ["not_recovered"]
}

test "each of a message's offsets counts from the anchor, and is placed or withheld by itself" {
  slots = "position minutes north east\nposition index east east"
  layout = notation.parse(collar.layout_text().replace("position minutes north east", slots))
  lines = [collar.fix(1, 0, 8_999_990, 0), collar.step(1, 1, 1, 11, 2), collar.step(1, 2, 2, -1, 3)]
  expect tracks_of(layout, lines)[1..] == [
    "7 2026-01-01T00:00:01Z 89.99992 0.00002",
    "7 2026-01-01T00:00:02Z 89.99993 0.00003",
    "7 2026-01-01T00:02:00Z 89.99989 0.00003",
    "impossible",
  ]
}

test "when a number comes round again, an offset takes only the anchor that was heard near it" {
  lines = [
    heard_on(3, collar.fix(1, 0, 100_000, 0)),
    heard_on(1, collar.step(1, 0, 1, 1, 0)),
    heard_on(10, collar.fix(1, 14_400, 200_000, 0)),
    heard_on(12, collar.step(1, 0, 1, 2, 0)),
    heard_on(20, collar.step(1, 0, 1, 3, 0)),  // The third anchor with this number was never heard.
  ]
  expect tracks_of(collar.layout("window 2d"), lines) == [
    "7 2026-01-01T00:00:00Z 1 0",
    "7 2026-01-01T00:01:00Z 1.00001 0",
    "7 2026-01-11T00:00:00Z 2 0",
    "7 2026-01-11T00:01:00Z 2.00002 0",
    "never_arrived",
  ]
}

test "an offset that was heard between two anchors with its number takes neither" {
  lines = [
    heard_on(1, collar.fix(1, 0, 100_000, 0)),
    heard_on(2, collar.step(1, 0, 1, 1, 0)),
    heard_on(4, collar.fix(1, 4320, 200_000, 0)),
  ]
  expect tracks_of(collar.layout("window 2d"), lines)[2..] == ["ambiguous"]
}

// Each stray is a copy of a neighboring message that was never recovered, so nothing gives it away.
// It ties with the message's own copy, and the checksum picks the right one.
test "a stray's time doesn't bring an anchor within the window of the next round's offset" {
  lines = [
    heard_on(2, collar.step(1, 0, 1, 1, 0)),
    heard_on(3, collar.fix(1, 60, 6_100_000, 200)),
    heard_on(5, flip(collar.fix(0, 4156, 6_100_000, 200), [15])),
    heard_on(7, collar.step(1, 0, 1, 2, 0)),
  ]
  expect tracks_of(collar.layout("window 2d"), lines)
    == ["7 2026-01-01T01:00:00Z 61 0.002", "7 2026-01-01T01:01:00Z 61.00001 0.002", "never_arrived"]
}

test "a stray's time doesn't bring an offset within the window of the next round's anchor" {
  lines = [
    heard_on(3, collar.step(1, 0, 1, 1, 0)),
    heard_on(5, flip(collar.step(0, 0, 1, 3, 0), [15])),
    heard_on(7, collar.fix(1, 8000, 0, 0)),
  ]
  expect tracks_of(collar.layout("window 2d"), lines)
    == ["7 2026-01-06T13:20:00Z 0 0", "never_arrived"]
}

test "a stray may be just like an anchor's own copy, so both have to be within the window" {
  resting = Collar { check: none }
  lines = [
    heard_on(3, resting.fix(1, 60, 0, 0)),
    heard_on(5, resting.fix(1, 60, 0, 0)),
    heard_on(6, resting.step(1, 0, 1, 2, 0)),
    heard_on(7, resting.step(1, 0, 1, 2, 0)),
  ]
  expect tracks_of(resting.layout("window 2d"), lines)
    == ["7 2026-01-01T01:00:00Z 0 0", "too_spread_out"]
}
