// The lemmas for the proofs that every overlap is found, and that the rows' order doesn't matter.
part of deployments

spec fn are_neighbors_apart(rows: [Deployment]) -> Bool {
  every index in 1..rows.size { not clash(rows[index - 1], rows[index]) }
}

proof fn apart_in_any_order(rows: [Deployment], shuffled: [Deployment]) {
  require is_permutation(rows, shuffled)
  claim are_apart(rows) == are_apart(shuffled)
}

proof fn neighbors_suffice_by_animal(rows: [Deployment]) {
  require are_neighbors_apart(rows)
  require every_pair(
    rows,
    (a, b) => a.animal < b.animal or (a.animal == b.animal and a.start <= b.start),
  )
  claim every_pair(rows, is_before_by_animal)
}

proof fn apart_by_both(by_animal: [Deployment], by_collar: [Deployment]) {
  require is_permutation(by_animal, by_collar)
  require every_pair(by_animal, is_before_by_animal), every_pair(by_collar, is_before_by_collar)
  claim are_apart(by_animal)
}

pub proof fn same_in_any_order(rows: [Deployment], shuffled: [Deployment]) {
  require is_permutation(rows, shuffled)
  claim if Deployments.of(rows) returns one {
    if Deployments.of(shuffled) returns other { identical(one, other) }
  }

  if Deployments.of(rows) returns one {
    if Deployments.of(shuffled) returns other {
      permutation_sorted(one.by_animal, other.by_animal, is_before_by_animal)
      permutation_sorted(one.by_collar, other.by_collar, is_before_by_collar)
    }
  }
}
