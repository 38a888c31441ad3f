// Keeps one position for each animal and time that the track shows.
import time { Timestamp }
import ./messages { Message }
import ./position { shown_ms }
import ./tracks { Point }
import ./wearers { Stretch, are_in_order }

part duplicate_rules, proofs/duplicates

// A position that's withheld because `kept` has its animal and time.
pub data Duplicate { point: Point, kept: Point }

// A position in the track. The animals are numbered in the track's order, and with deployments,
// `stretch` is the index of the one that lists it.
data Row { animal: i128, point: Point, stretch: Size = 0 }

// Leaves the points by animal and then by time, and returns those that it took out.
pub fn remove(messages: [Message], edit points: List<Point>) -> List<Duplicate> {
  proved require are_from(messages, points)
  claim keeps_the_best(messages, old points, points)
  claim every duplicate in result { names_one_of(duplicate, points) }

  // Each position is kept or withheld, just once.
  claim every point: Point {
    times_in(points, point) + times_withheld(result, point) == times_in(old points, point)
  }

  var rows = points.map(point => Row { animal: point.collar, point })
  removed = remove_rows(messages, edit rows)
  points = rows.map(row => row.point)
  removed
}

// An animal's deployments never share a moment, but they may share a millisecond.
pub fn remove_from_each(messages: [Message], edit stretches: List<Stretch>) -> List<Duplicate> {
  proved require are_in_order(stretches)
  proved require every stretch in stretches { are_from(messages, stretch.points) }
  claim are_in_order(stretches)
  claim keeps_the_best_by_name(messages, old stretches, stretches)
  claim every duplicate in result { names_one_by_name(duplicate, old stretches, stretches) }
  claim every point: Point {
    times_listed(stretches, point) + times_withheld(result, point)
      == times_listed(old stretches, point)
  }

  var rows = rows_of(stretches)
  removed = remove_rows(messages, edit rows)
  refill(edit stretches, rows)
  removed
}

fn rows_of(stretches: [Stretch]) -> List<Row> {
  proved require are_in_order(stretches)
  claim are_rows_of(result, stretches)
  claim are_numbered_by_name(result, stretches)
  claim every point: Point { times_among(result, point) == times_listed(stretches, point) }

  var rows = List<Row>()
  for at, stretch in stretches {
    // An animal's number is the index of its first stretch.
    animal = stretches.partition_point(other => other.deployment.animal < stretch.deployment.animal)
    rows.append(stretch.points.map(point => Row { animal, point, stretch: at }))
  }

  rows
}

fn refill(edit stretches: List<Stretch>, rows: [Row]) {
  proved require are_strictly_in_order(rows) and are_numbered_by_name(rows, stretches)
  claim have_same_deployments(stretches, old stretches) and are_rows_of(rows, stretches)
  claim every stretch in stretches { is_by_shown_time(stretch.points) }
  claim every point: Point { times_listed(stretches, point) == times_among(rows, point) }

  for edit stretch in stretches { stretch.points.clear() }
  for done, row in rows {
    invariant have_same_deployments(stretches, old stretches)
      and are_rows_of(rows[..done], stretches)
    invariant every point: Point {
      times_listed(stretches, point) == times_among(rows[..done], point)
    }

    stretches[row.stretch].points.push(row.point)
  }
}

fn remove_rows(messages: [Message], edit rows: List<Row>) -> List<Duplicate> {
  proved require every row in rows { row.point.message < messages.size }
  claim keeps_the_best_rows(messages, old rows, rows)
  claim every duplicate in result { names_a_row(duplicate, old rows, rows) }
  claim every point: Point {
    times_among(rows, point) + times_withheld(result, point) == times_among(old rows, point)
  }

  ranked = rows.sorted_by(row => (row.animal, row.time(), rank(messages, row.point)))
  prove every one in ranked {
    every other in ranked {
      if rank(messages, one.point) <= rank(messages, other.point) {
        not beats(messages, other.point, one.point)
      }
    }
  }

  rows.clear()
  var removed = List<Duplicate>()
  for done, row in ranked {
    invariant keeps_the_best_rows(messages, ranked[..done], rows)
    invariant every one: Point {
      times_among(rows, one) + times_withheld(removed, one) == times_among(ranked[..done], one)
    }

    if rows.last() is some(kept) and kept.animal == row.animal and kept.time() == row.time() {
      removed.push(Duplicate { point: row.point, kept: kept.point })
    } else {
      rows.push(row)
    }
  }

  removed
}

fn Row.time(self) -> Int {
  claim result == shown_time(@point)

  shown_ms(@point.position.time)
}

// The lowest wins. The order of the input mustn't matter, so if the times on the lines don't say
// which message came first, it goes by kind, and then by the messages' own order, which is by name.
fn rank(messages: [Message], point: Point) -> (Bool, Int, (Bool, Timestamp), Size, Size, Size) {
  message = messages[point.message]
  first = message.copies.filter_map(one => one.stamp).min()
  arrival = (first is none, first else Timestamp.from_nanos(0))
  (point.anchor is not none, -message.copies.size, arrival, message.kind, point.message, point.slot)
}
