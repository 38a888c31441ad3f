// Each animal's part of the track.
import ./deployments { Deployment }
import ./tracks { Point, is_in_order }

// Without deployments, an animal is known only by its collar's number.
pub type Animal = numbered(collar: i128) | named(name: Text)

// One animal's positions, and any deployments that it has. Both are in time order.
pub data History { animal: Animal, points: List<Point>, deployments: List<Deployment> = [] }

// Takes each collar for an animal.
pub fn by_collar(points: [Point]) -> List<History> {
  proved require every index in 1..points.size { is_in_order(points[index - 1], points[index]) }
  claim are_in_order(result)

  // Each position is listed once, under its collar, and in the order that they had.
  claim result.flat_map(history => history.points) == points
  claim every history in result { is_of_one_collar(history) }

  var all = List<History>()
  for done, point in points {
    invariant are_in_order(all) and all.flat_map(history => history.points) == points[..done]
    invariant every history in all { is_of_one_collar(history) }
    invariant all.last()?.points.last() == points[..done].last() and all.is_empty() == (done == 0)

    animal = Animal.numbered(point.collar)
    if all.last()?.animal != animal { all.push(History { animal, points: [] }) }
    all[all.size - 1].points.push(point)
  }

  all
}

spec fn is_of_one_collar(history: History) -> Bool {
  history.deployments.is_empty()
    and every point in history.points { history.animal == :numbered(point.collar) }
}

// The positions that one of the animal's deployments gave.
pub fn History.points_during(self, deployment: Deployment) -> [Point] {
  claim if is_by_time(@points) {
    result == @points.filter(point => deployments.is_during(deployment, point.position.time))
  }

  rest = @points[@points.partition_point(point => point.position.time < deployment.start)..]
  rest[..rest.partition_point(point => not deployment.is_over_by(point.position.time))]
}

// Whether the track goes by animal and then by time, and no animal has two histories.
pub spec fn are_in_order(all: [History]) -> Bool {
  every j, later in all {
    is_by_time(later.points) and every i in 0..j { comes_before(all[i].animal, later.animal) }
  }
}

spec fn comes_before(earlier: Animal, later: Animal) -> Bool {
  match (earlier, later) {
    (:numbered(one), :numbered(other)) => one < other
    (:named(one), :named(other)) => one < other
    else => false
  }
}

pub spec fn is_by_time(points: [Point]) -> Bool {
  every j in 0..points.size {
    every i in 0..j { points[i].position.time <= points[j].position.time }
  }
}
