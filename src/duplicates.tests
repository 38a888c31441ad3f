import ./decoding
import ./samples { Collar, as_lines, flip, heard_on }

const collar = Collar {}

// Each position here has a latitude of its own, in thousandths of a degree, to be known by.
const anchor = collar.fix(1, 0, 0, 0)

fn step(index: Int, latitude: Int) -> Text { collar.step(1, index, 60, 100 * latitude, 0) }

fn latitude_of(point: Point) -> Int { Int(point.position.latitude / 1_000_000) }

// Returns the latitudes that are kept after the anchor's, and then each duplicate's.
fn thinned(lines: [Text], settings: Str = "") -> List<Text> {
  decoded = decoding.decode(collar.layout(settings), as_lines([heard_on(1, anchor)] + lines))
  var all = histories.by_collar(decoded.tracks.points)
  removed = remove(decoded.sifted.messages, edit all)
  all.flat_map(history => history.points)[1..].map(point => "{latitude_of(point)}")
    + removed.map(one => "{latitude_of(one.point)} for {latitude_of(one.kept)}")
}

test "an anchor beats an offset that has more copies and came first" {
  lines = [heard_on(1, step(0, 1)), heard_on(2, step(0, 1)), heard_on(3, collar.fix(2, 60, 200, 0))]
  expect thinned(lines) == ["2", "1 for 2"]
}

test "more copies beat an earlier one, and every loser names the winner" {
  lines = [heard_on(1, step(0, 1))] + List.filled(2, step(1, 2)) + List.filled(3, step(2, 3))
  expect thinned(lines) == ["3", "2 for 3", "1 for 3"]
}

test "the first copy decides among duplicates, and not a later one, with or without a window" {
  lines = [1, 8, 9].map(day => heard_on(day, step(1, 1)))
    + [2, 3, 4].map(day => heard_on(day, step(0, 2)))
  expect thinned(lines, each("", "window none", "window 10d")) == ["1", "2 for 1"]
}

test "a first copy's time counts to the nanosecond, in any zone" {
  lines = [
    "2026-01-01T00:00:00.000000002Z {step(0, 1)}",
    "2026-01-01T02:00:00.000000001+02:00 {step(1, 2)}",
  ]
  expect thinned(lines, each("", "window 10d")) == ["2", "1 for 2"]
}

test "a damaged copy that voted can be the first, and a stray can't" {
  settings = each("", "window 10d")
  rival = [2, 3, 4].map(day => heard_on(day, step(0, 1)))
  late = [5, 6].map(day => heard_on(day, step(3, 2)))
  damaged = heard_on(1, flip(step(3, 2), [30, 35, 40, 45]))
  expect thinned(rival + late + [damaged], settings) == ["2", "1 for 2"]

  stray = heard_on(1, flip(step(3, 2), [17]))
  expect thinned(rival + late + [heard_on(7, step(3, 2)), stray], settings) == ["1", "2 for 1"]
}

test "a message with a timed copy beats one with none" {
  lines = [step(0, 1), step(0, 1), step(1, 2), heard_on(9, step(1, 2))]
  expect thinned(lines) == ["2", "1 for 2"]
}

test "if no time tells duplicates apart, the earlier kind wins, and then the lower name" {
  untimed: List<Text> = [
    collar.trail(1, [(60, 30, 0), (61, 40, 0), (62, 50, 0)]),
    step(10, 1),
    step(9, 2),
  ]
  lines = each(untimed, untimed.reversed(), untimed.map(hex => heard_on(2, hex)))
  expect thinned(lines) == ["2", "4", "5", "1 for 2", "3 for 2"]
}

test "within one message, the earlier position wins" {
  lines = [collar.trail(1, [(60, 30, 0), (30, 20, 0), (60, 10, 0)])]
  expect thinned(lines) == ["2", "3", "1 for 3"]
}

test "two animals may each have a position at one time" {
  expect thinned([Collar { id: 8 }.fix(1, 0, 100, 0)]) == ["1"]
}
