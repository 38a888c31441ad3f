// Terms for the proof that sorting the rows by rank puts each animal and time's best one first.
part of duplicates

spec fn is_before(one: Row, other: Row) -> Bool {
  one.animal < other.animal
    or (one.animal == other.animal and shown_time(one.point) < shown_time(other.point))
}

spec fn look_alike(one: Row, other: Row) -> Bool {
  one.animal == other.animal and shown_time(one.point) == shown_time(other.point)
}

spec fn are_strictly_in_order(rows: [Row]) -> Bool {
  every j in 0..rows.size {
    every i in 0..j { is_before(rows[i], rows[j]) }
  }
}

spec fn keeps_the_best_rows(messages: [Message], all: [Row], kept: [Row]) -> Bool {
  are_strictly_in_order(kept) and (every row in kept { all.has(row) }) and every row in all {
    any best in kept {
      look_alike(row, best) and not beats(messages, row.point, best.point)
    }
  }
}

spec fn names_a_row(duplicate: Duplicate, all: [Row], kept: [Row]) -> Bool {
  any row in all {
    row.point == duplicate.point
      and any best in kept { best.point == duplicate.kept and look_alike(row, best) }
  }
}

spec fn times_among(rows: [Row], point: Point) -> Int { rows.count(row => row.point == point) }

spec fn are_rows_of(rows: [Row], stretches: [Stretch]) -> Bool {
  (every row in rows {
    row.stretch < stretches.size and stretches[row.stretch].points.has(row.point)
  })
    and every at, stretch in stretches {
      every point in stretch.points {
        any row in rows { row.stretch == at and row.point == point }
      }
    }
}

spec fn are_numbered_by_name(rows: [Row], stretches: [Stretch]) -> Bool {
  every row in rows {
    row.stretch < stretches.size
      and is_first_of(row.animal, stretches[row.stretch].deployment.animal, stretches)
  }
}

spec fn is_first_of(at: Int, name: Text, stretches: [Stretch]) -> Bool {
  0 <= at < stretches.size
    and stretches[at].deployment.animal == name
    and every earlier in 0..at { stretches[earlier].deployment.animal != name }
}
