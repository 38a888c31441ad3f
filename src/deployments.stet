// Which animal wore which collar, and when.
import ./position { Time }

part proofs/deployments

// It lasts up to but not including `end`, which is none while the collar is still worn.
pub data Deployment { animal: Text, collar: i128, start: Time, end: Time? }
  where end is none or (end is some(over) and start < over)

pub spec fn is_during(deployment: Deployment, when: Int) -> Bool {
  deployment.start <= when and match deployment.end {
    some(end) => when < end
    none => true
  }
}

// Whether they have the same collar or the same animal, and share a moment. If they share any, they
// share the later of their starts.
pub spec fn clash(one: Deployment, other: Deployment) -> Bool {
  later = max(one.start, other.start)
  (one.collar == other.collar or one.animal == other.animal)
    and is_during(one, later)
    and is_during(other, later)
}

pub data Overlap { first: Deployment, second: Deployment }

pub type Deployments { pub readonly by_animal: List<Deployment>, by_collar: List<Deployment> }
  claim is_permutation(@by_animal, @by_collar)
  claim every_pair(@by_animal, is_before_by_animal)
  claim every_pair(@by_collar, is_before_by_collar)
  claim are_apart(@by_animal)

spec fn every_pair(rows: [Deployment], rule: fn(Deployment, Deployment) -> Bool) -> Bool {
  every j in 0..rows.size {
    every i in 0..j { rule(rows[i], rows[j]) }
  }
}

spec fn are_apart(rows: [Deployment]) -> Bool {
  every_pair(rows, (one, other) => not clash(one, other))
}

spec fn is_before_by_animal(one: Deployment, other: Deployment) -> Bool {
  one.animal < other.animal or (one.animal == other.animal and ends_before(one, other))
}

spec fn is_before_by_collar(one: Deployment, other: Deployment) -> Bool {
  one.collar < other.collar or (one.collar == other.collar and ends_before(one, other))
}

spec fn ends_before(one: Deployment, other: Deployment) -> Bool {
  one.end is some(end) and end <= other.start
}

pub fn Deployments.of(rows: [Deployment]) -> Deployments {
  claim if succeeds { is_permutation(result.by_animal, rows) }

  // The rows are refused just if two of them clash.
  claim succeeds == are_apart(rows)

  by_animal = rows.sorted_by(row => (row.animal[..], row.start))
  by_collar = rows.sorted_by(row => (row.collar, row.start))
  proof apart_in_any_order(by_animal, rows)
  check_neighbors(by_animal)
  check_neighbors(by_collar)
  proof neighbors_suffice_by_animal(by_animal)
  proof apart_by_both(by_animal, by_collar)
  Deployments { by_animal, by_collar }
}

// Returns the deployment that the collar was on at that time.
pub fn Deployments.find(self, collar: i128, when: Time) -> Deployment? {
  claim every row in @by_animal {
    (result == row) == (row.collar == collar and is_during(row, when))
  }

  claim if result is some(found) { @by_animal.has(found) }

  begun = @by_collar.partition_point(row => (row.collar, row.start) <= (collar, when))
  latest = try @by_collar[..begun].last()
  if latest.collar == collar and not latest.is_over_by(when) { latest } else { none }
}

pub fn Deployments.has_collar(self, collar: i128) -> Bool {
  claim result == any row in @by_animal { row.collar == collar }

  @by_collar.get(@by_collar.partition_point(row => row.collar < collar))?.collar == collar
}

// If any of an animal's or a collar's deployments overlap, then two that are next in time do.
fn check_neighbors(sorted: [Deployment]) {
  claim succeeds == are_neighbors_apart(sorted)

  for index in 1..sorted.size {
    first = sorted[index - 1]
    second = sorted[index]
    if first.overlaps(second) { fail Overlap { first, second } }
  }
}

fn Deployment.overlaps(self, other: Deployment) -> Bool {
  (@collar == other.collar or @animal == other.animal)
    and not @is_over_by(other.start)
    and not other.is_over_by(@start)
}

pub fn Deployment.is_over_by(self, when: Time) -> Bool { @end is some(end) and end <= when }
