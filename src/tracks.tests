import ./receptions
import ./samples { Collar, as_lines }

const collar = Collar {}

// The points, and then the reasons for what was withheld.
fn tracks_of(layout: Layout, lines: [Text]) -> List<Text> {
  received = receptions.parse(as_lines(lines)).receptions
  tracks = build(layout, messages.gather(layout, received).messages)
  points = tracks.points.map(point => {
    latitude = position.degrees_text(point.position.latitude)
    longitude = position.degrees_text(point.position.longitude)
    "{point.animal} {position.time_text(point.position.time)} {latitude} {longitude}"
  })

  points + tracks.withheld.map(withheld => withheld.reason.name)
}

test "anchors come out by animal, and then by time" {
  lines = [
    Collar { id: 10 }.fix(1, 0, 0, 0),
    collar.fix(1, 1440, 6_112_345, -14_954_321),
    collar.fix(2, 90, -100, 20_000_000),
    collar.battery(1),
  ]
  expect tracks_of(collar.layout(), lines) == [
    "7 2026-01-01T01:30:00Z -0.001 -160",
    "7 2026-01-02T00:00:00Z 61.12345 -149.54321",
    "10 2026-01-01T00:00:00Z 0 0",
  ]
}

test "an anchor with no fix, or beyond the pole, is withheld" {
  lines = [collar.fix(1, 0, 0x1000000, 0), collar.fix(2, 0, 9_000_001, 0)]
  expect tracks_of(collar.layout(), lines) == ["no_fix", "impossible"]
}
