// Keeps one position for each animal and time.
import time { Timestamp }
import ./messages { Message }
import ./tracks { Point }
import ./wearers { Stretch }

// A position that's withheld because `kept` has its animal and time.
pub data Duplicate { point: Point, kept: Point }

// Leaves the points by animal and then by time, and returns those that it took out.
pub fn remove(messages: [Message], edit points: List<Point>) -> List<Duplicate> {
  ranked = points.sorted_by(point => (point.animal, point.position.time, rank(messages, point)))
  points.clear()
  var removed = List<Duplicate>()
  for point in ranked {
    if points.last() is some(kept)
        and kept.animal == point.animal
        and kept.position.time == point.position.time {
      removed.push(Duplicate { point, kept })
    } else {
      points.push(point)
    }
  }

  removed
}

// An animal's deployments never share a moment, so its duplicates are always in one stretch.
pub fn remove_from_each(messages: [Message], edit stretches: List<Stretch>) -> List<Duplicate> {
  var removed = List<Duplicate>()
  for edit stretch in stretches { removed.append(remove(messages, edit stretch.points)) }
  removed
}

// The lowest wins. The order of the input mustn't matter, so if the times on the lines don't say
// which message came first, it goes by the messages' own order, which is by kind and then by name.
fn rank(messages: [Message], point: Point) -> (Bool, Int, (Bool, Timestamp), Size, Size) {
  message = messages[point.message]
  first = message.copies.filter_map(one => one.stamp).min()
  arrival = (first is none, first else Timestamp.from_nanos(0))
  (point.anchor is not none, -message.copies.size, arrival, point.message, point.slot)
}
