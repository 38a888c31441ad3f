// Gives each position to the animal that wore its collar. Up to here, a point's `animal` is what
// the layout's `animal` field holds, which is really the collar's number.
import ./deployments { Deployment, Deployments, is_during }
import ./tracks { Point }

// The part of an animal's track that one deployment gave.
pub data Stretch { deployment: Deployment, points: List<Point> }

// A position that's withheld because it's in no deployment.
pub data Unworn { point: Point, reason: Reason }

pub type Reason = unknown_collar | off_animal

pub data Assigned { stretches: List<Stretch>, unworn: List<Unworn> }

pub fn assign(deployments: Deployments, points: [Point]) -> Assigned {
  // Each deployment has just the positions that it holds, in the order that they had.
  claim result.stretches.map(stretch => stretch.deployment) == deployments.by_animal
  claim every stretch in result.stretches {
    stretch.points == points.filter(point => holds(stretch.deployment, point))
  }

  // The rest are withheld, for a reason that's true.
  claim result.unworn.map(unworn => unworn.point)
    == points.filter(point => not deployments.by_animal.any(row => holds(row, point)))
  claim every unworn in result.unworn {
    (unworn.reason is :off_animal)
      == any row in deployments.by_animal { row.collar == unworn.point.animal }
  }

  groups = points.group_by(point => deployments.find(point.animal, point.position.time))
  Assigned {
    stretches: deployments.by_animal.map(deployment => Stretch {
      deployment,
      points: groups.get(deployment) else [],
    }),
    unworn: (groups.get(none) else []).map(point => Unworn {
      point,
      reason: if deployments.has_collar(point.animal) { :off_animal } else { :unknown_collar },
    }),
  }
}

spec fn holds(deployment: Deployment, point: Point) -> Bool {
  deployment.collar == point.animal and is_during(deployment, point.position.time)
}
