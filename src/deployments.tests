pub fn worn(animal: Str, collar: Int, start: Int, end: Int?) -> Deployment {
  Deployment { animal, collar, start, end: end.map(when => Time(when)) }
}

test "deployments go by name, compared by code point, and then by start" {
  expected = [
    worn("F10", 4, 0, none),
    worn("F9", 12, -5, 0),
    worn("F9", 7, 0, none),
    worn("ada", 3, 0, none),
    worn("\u{ff21}", 2, 0, none),
    worn("\u{1f98c}", 1, 0, none),
  ]
  expect Deployments.of(expected.reversed()).by_animal == expected
}

test "a collar or an animal can go straight from one deployment to the next, but no sooner" {
  (animal, collar) = each(("Ada", 7), ("Ada", 12), ("Bo", 7))
  first = worn("Ada", 7, 0, 10)
  expect Deployments.of([worn(animal, collar, 10, none), first]).by_animal.size == 2

  second = worn(animal, collar, 9, none)
  expect Deployments.of([second, first]) fails Overlap { .. }
}

test "an overlap is found whatever lies between the two rows" {
  rows = [worn("Ada", 7, 0, none), worn("Bo", 8, 1, 2), worn("Cy", 7, 500, 501)]
  expect Deployments.of(rows) fails Overlap { .. }
}

test "a row overlaps a copy of itself" {
  row = worn("Ada", 7, 0, 1)
  expect Deployments.of([row, row]) fails Overlap { .. }
}
