// Gives each position to the animal that wore its collar.
import ./deployments { Deployment, Deployments, is_during }
import ./tracks { Point, is_in_order }

// The part of an animal's track that one deployment gave.
pub data Stretch { deployment: Deployment, points: List<Point> }

// A position that's withheld because it's in no deployment.
pub data Unworn { point: Point, reason: Reason }

pub type Reason = unknown_collar | off_animal

pub data Assigned { stretches: List<Stretch>, unworn: List<Unworn> }

pub fn assign(deployments: Deployments, points: [Point]) -> Assigned {
  proved require every index in 1..points.size { is_in_order(points[index - 1], points[index]) }

  // Each deployment has just the positions that it holds, in the order that they had.
  claim result.stretches.map(stretch => stretch.deployment) == deployments.by_animal
  claim every stretch in result.stretches {
    stretch.points == points.filter(point => holds(stretch.deployment, point))
  }

  // The rest are withheld, for a reason that's true.
  claim result.unworn.map(unworn => unworn.point)
    == points.filter(point => not deployments.by_animal.any(row => holds(row, point)))
  claim every unworn in result.unworn {
    (unworn.reason is :off_animal)
      == any row in deployments.by_animal { row.collar == unworn.point.collar }
  }

  // No position is listed twice, and the track goes by name and then by time.
  claim are_in_order(result.stretches)
  claim every stretch in result.stretches { is_by_time(stretch.points) }

  groups = points.group_by(point => deployments.find(point.collar, point.position.time))
  prove every row in deployments.by_animal {
    (groups.get(row) else []) == points.filter(point => holds(row, point))
  } by {
    filter_same(
      points,
      point => deployments.find(point.collar, point.position.time) == row,
      point => holds(row, point),
    )
  }

  proof filter_same(
    points,
    point => deployments.find(point.collar, point.position.time) == none,
    point => not deployments.by_animal.any(row => holds(row, point)),
  )
  prove every row in deployments.by_animal {
    is_by_time(points.filter(point => holds(row, point)))
  } by {
    held_by_time(row, points)
  }

  Assigned {
    stretches: deployments.by_animal.map(deployment => Stretch {
      deployment,
      points: groups.get(deployment) else [],
    }),
    unworn: (groups.get(none) else []).map(point => Unworn {
      point,
      reason: if deployments.has_collar(point.collar) { :off_animal } else { :unknown_collar },
    }),
  }
}

spec fn holds(deployment: Deployment, point: Point) -> Bool {
  deployment.collar == point.collar and is_during(deployment, point.position.time)
}

pub spec fn are_in_order(stretches: [Stretch]) -> Bool {
  every j, later in stretches {
    every earlier in stretches[..j] { comes_before(earlier, later) }
  }
}

spec fn comes_before(earlier: Stretch, later: Stretch) -> Bool {
  earlier.deployment.animal <= later.deployment.animal and every one in earlier.points {
    every other in later.points {
      one != other
        and (earlier.deployment.animal < later.deployment.animal
          or one.position.time < other.position.time)
    }
  }
}

spec fn is_by_time(points: [Point]) -> Bool {
  every j in 0..points.size {
    every i in 0..j { points[i].position.time <= points[j].position.time }
  }
}

proof fn held_by_time(deployment: Deployment, points: [Point]) {
  require every index in 1..points.size { is_in_order(points[index - 1], points[index]) }
  claim is_by_time(points.filter(point => holds(deployment, point)))

  prove every j in 0..points.size {
    every i in 0..j { is_in_order(points[i], points[j]) }
  }
}
