import ./deployments { worn }
import ./position { Position }

// Each point is a collar and a time. Returns each deployment's times, and then what was withheld.
fn assigned(rows: [Deployment], seen: [(Int, Int)]) -> List<Text> {
  points = seen.map(((collar, time)) => Point {
    collar: collar,
    position: Position { time, latitude: 0, longitude: 0 },
    message: 0,
    slot: 0,
    anchor: none,
  })

  Assigned { histories, unworn } = assign(Deployments.of(rows), points)
  histories.flat_map(
    history => history.deployments.map(
      row => "{row.animal} {history.points_during(row).map(point => point.position.time)}"
    )
  ) + unworn.map(one => "{one.reason.name} {one.point.position.time}")
}

test "a deployment holds its start, but not its end" {
  rows = [worn("Zed", 7, 10, 20), worn("Ada", 7, 20, 30)]
  expect assigned(rows, [(7, 9), (7, 10), (7, 19), (7, 20), (7, 29), (7, 30)])
    == ["Ada [20, 29]", "Zed [10, 19]", "off_animal 9", "off_animal 30"]
}

test "an animal's track follows it from one collar to the next" {
  rows = [worn("Ada", 7, 20, none), worn("Ada", 12, 10, 20)]
  expect assigned(rows, [(7, 15), (7, 25), (12, 16), (12, 26)])
    == ["Ada [16]", "Ada [25]", "off_animal 15", "off_animal 26"]
}

test "a position never goes to the open deployment of another collar" {
  rows = [worn("Ada", 7, 0, none), worn("Bo", 9, 10, none)]
  expect assigned(rows, [(6, 1), (8, 2), (9, 3), (10, 11)]) == [
    "Ada []", "Bo []", "unknown_collar 1", "unknown_collar 2", "off_animal 3", "unknown_collar 11",
  ]
}

test "two positions at one time are both kept" {
  expect assigned([worn("Ada", 7, 0, none)], [(7, 5), (7, 5)]) == ["Ada [5, 5]"]
}

expect assigned([], [(7, 5)]) == ["unknown_collar 5"]
