// Keeps one position for each animal and time.
import time { Timestamp }
import ./messages { Message }
import ./tracks { Point, is_in_order }
import ./wearers { Stretch, are_in_order }

part duplicate_rules, proofs/duplicates

// A position that's withheld because `kept` has its animal and time.
pub data Duplicate { point: Point, kept: Point }

// Leaves the points by animal and then by time, and returns those that it took out.
pub fn remove(messages: [Message], edit points: List<Point>) -> List<Duplicate> {
  proved require are_from(messages, points)
  claim keeps_the_best(messages, old points, points)
  claim every duplicate in result { names_one_of(duplicate, points) }

  // Each position is kept or withheld, just once.
  claim every point: Point {
    times_in(points, point) + times_withheld(result, point) == times_in(old points, point)
  }

  ranked = points.sorted_by(point => (point.animal, point.position.time, rank(messages, point)))
  prove every j in 0..ranked.size {
    every i in 0..j { may_precede(messages, ranked[i], ranked[j]) }
  }

  points.clear()
  var removed = List<Duplicate>()
  for done, point in ranked {
    invariant keeps_the_best(messages, ranked[..done], points)
    invariant every duplicate in removed { names_one_of(duplicate, points) }
    invariant every one: Point {
      times_in(points, one) + times_withheld(removed, one) == times_in(ranked[..done], one)
    }

    if points.last() is some(kept)
        and kept.animal == point.animal
        and kept.position.time == point.position.time {
      removed.push(Duplicate { point, kept })
    } else {
      points.push(point)
    }
  }

  removed
}

// An animal's deployments never share a moment, so its duplicates are always in one stretch.
pub fn remove_from_each(messages: [Message], edit stretches: List<Stretch>) -> List<Duplicate> {
  proved require are_in_order(stretches)
  proved require every stretch in stretches { are_from(messages, stretch.points) }
  claim are_in_order(stretches)
  claim stretches.size == (old stretches).size and every at, stretch in stretches {
    stretch.deployment == (old stretches)[at].deployment
      and keeps_the_best(messages, (old stretches)[at].points, stretch.points)
  }

  claim every duplicate in result {
    any stretch in stretches { names_one_of(duplicate, stretch.points) }
  }

  claim every point: Point {
    times_listed(stretches, point) + times_withheld(result, point)
      == times_listed(old stretches, point)
  }

  var removed = List<Duplicate>()
  for edit stretch in stretches { removed.append(remove(messages, edit stretch.points)) }
  removed
}

// The lowest wins. The order of the input mustn't matter, so if the times on the lines don't say
// which message came first, it goes by the messages' own order, which is by kind and then by name.
fn rank(messages: [Message], point: Point) -> (Bool, Int, (Bool, Timestamp), Size, Size) {
  message = messages[point.message]
  first = message.copies.filter_map(one => one.stamp).min()
  arrival = (first is none, first else Timestamp.from_nanos(0))
  (point.anchor is not none, -message.copies.size, arrival, point.message, point.slot)
}
