// Gives each position to the animal that wore its collar.
import ./deployments { Deployment, Deployments, is_during }
import ./histories { History, are_in_order, is_by_time }
import ./tracks { Point }

// A position that's withheld because it's in no deployment.
pub data Unworn { point: Point, reason: Reason }

pub type Reason = unknown_collar | off_animal

pub data Assigned { histories: List<History>, unworn: List<Unworn> }

pub fn assign(deployments: Deployments, points: [Point]) -> Assigned {
  // Each animal has just its own deployments, and the positions that they hold.
  claim every row in deployments.by_animal {
    any history in result.histories { history.animal == :named(row.animal) }
  }

  claim every history in result.histories {
    history.animal is :named(name)
      and history.deployments == deployments.by_animal.filter(row => row.animal == name)
      and is_sorted_from(
        history.points,
        points.filter(point => is_worn_by(name, deployments, point)),
      )
  }

  // So the positions that fall within one of an animal's deployments are from its collar.
  claim every history in result.histories {
    every row in history.deployments {
      every point in history.points { is_during(row, point.position.time) == holds(row, point) }
    }
  }

  // The rest are withheld, for a reason that's true.
  claim result.unworn.map(unworn => unworn.point)
    == points.filter(point => not deployments.by_animal.any(row => holds(row, point)))
  claim every unworn in result.unworn {
    (unworn.reason is :off_animal)
      == any row in deployments.by_animal { row.collar == unworn.point.collar }
  }

  // No position is listed twice, and the track goes by name and then by time.
  claim are_in_order(result.histories)
  claim every j, later in result.histories {
    every i in 0..j {
      every point in later.points { not result.histories[i].points.has(point) }
    }
  }

  rows = deployments.by_animal.group_by(row => row.animal)
  groups = points.group_by(point => wearer_of(deployments, point))
  prove every name: Text {
    (groups.get(name) else []) == points.filter(point => is_worn_by(name, deployments, point))
  } by {
    filter_same(
      points,
      point => wearer_of(deployments, point) == name,
      point => is_worn_by(name, deployments, point),
    )
  }

  names = rows.keys().sorted()
  prove every j in 0..names.size {
    every i in 0..j { names[i] < names[j] }
  }

  histories = names.map(name => History {
    animal: :named(name),
    points: in_time_order(groups.get(name) else []),
    deployments: rows[name],
  })

  prove every at, history in histories {
    every point in history.points { wearer_of(deployments, point) == names[at] }
  }

  Assigned {
    histories,
    unworn: (groups.get(none) else []).map(point => Unworn {
      point,
      reason: if deployments.has_collar(point.collar) { :off_animal } else { :unknown_collar },
    }),
  }
}

fn wearer_of(deployments: Deployments, point: Point) -> Text? {
  claim every name: Text { (result == name) == is_worn_by(name, deployments, point) }
  claim (result is none) == not deployments.by_animal.any(row => holds(row, point))

  deployments.find(point.collar, point.position.time)?.animal
}

// An animal may have gone from one collar to another with a lower number.
fn in_time_order(points: [Point]) -> List<Point> {
  claim is_sorted_from(result, points)

  points.sorted_by(point => point.position.time)
}

// Points at one time keep the order that they had.
spec fn is_sorted_from(sorted: [Point], points: [Point]) -> Bool {
  is_by_time(sorted)
    and is_permutation(sorted, points)
    and keeps_ties(sorted, points, (one, other) => one.position.time < other.position.time)
}

spec fn is_worn_by(name: Text, deployments: Deployments, point: Point) -> Bool {
  any row in deployments.by_animal { row.animal == name and holds(row, point) }
}

spec fn holds(deployment: Deployment, point: Point) -> Bool {
  deployment.collar == point.collar and is_during(deployment, point.position.time)
}
