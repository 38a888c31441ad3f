// Keeps one position for each animal and time that the track shows.
import time { Timestamp }
import ./histories { History }
import ./messages { Message }
import ./position { shown_ms }
import ./tracks { Point }

part duplicate_rules

// A position that's withheld because `kept` has its animal and time.
pub data Duplicate { point: Point, kept: Point }

// Leaves each history in time order, and returns the positions that it took out.
pub fn remove(messages: [Message], edit all: List<History>) -> List<Duplicate> {
  proved require every history in all { are_from(messages, history.points) }
  claim all.size == old all.size
  claim every at, history in all { is_thinned_from(messages, (old all)[at], history) }
  claim every duplicate in result {
    any at, history in all {
      names_one_of(duplicate, (old all)[at].points, history.points)
    }
  }

  // Each position is kept or withheld, just once.
  claim every point: Point {
    times_listed(all, point) + times_withheld(result, point) == times_listed(old all, point)
  }

  var removed = List<Duplicate>()
  for at in 0..all.size { removed.append(thin(messages, edit all[at].points)) }
  removed
}

// The points are one animal's. Its deployments never share a moment, but they may share a
// millisecond, so the points may be from several collars.
fn thin(messages: [Message], edit points: List<Point>) -> List<Duplicate> {
  proved require are_from(messages, points)
  claim keeps_the_best(messages, old points, points)
  claim every duplicate in result { names_one_of(duplicate, old points, points) }
  claim every point: Point {
    times_in(points, point) + times_withheld(result, point) == times_in(old points, point)
  }

  ranked = points.sorted_by(point => (time_of(point), rank(messages, point)))
  prove every one in ranked {
    every other in ranked {
      if rank(messages, one) <= rank(messages, other) { not beats(messages, other, one) }
    }
  }

  points.clear()
  var removed = List<Duplicate>()
  for done, point in ranked {
    invariant keeps_the_best(messages, ranked[..done], points)
    invariant every one: Point {
      times_in(points, one) + times_withheld(removed, one) == times_in(ranked[..done], one)
    }

    if points.last() is some(kept) and time_of(kept) == time_of(point) {
      removed.push(Duplicate { point, kept })
    } else {
      points.push(point)
    }
  }

  removed
}

fn time_of(point: Point) -> Int {
  claim result == shown_time(point)

  shown_ms(point.position.time)
}

// The lowest wins. The order of the input mustn't matter, so if the times on the lines don't say
// which message came first, it goes by kind, and then by the messages' own order, which is by name.
fn rank(messages: [Message], point: Point) -> (Bool, Int, (Bool, Timestamp), Size, Size, Size) {
  message = messages[point.message]
  first = message.copies.filter_map(one => one.time).min()
  arrival = (first is none, first else Timestamp.from_nanos(0))
  (point.anchor is not none, -message.copies.size, arrival, message.kind, point.message, point.slot)
}
