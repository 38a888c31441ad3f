// What the claims about duplicates mean. These call none of the code that ranks the positions.
part of duplicates

spec fn are_from(messages: [Message], points: [Point]) -> Bool {
  every point in points { point.message < messages.size }
}

// The millisecond that the point's row shows.
spec fn shown_time(point: Point) -> Int { point.position.place().time.floor_div(1_000_000) }

// The history is the same but for its duplicates.
spec fn is_thinned_from(messages: [Message], before: History, after: History) -> Bool {
  after.animal == before.animal
    and after.deployments == before.deployments
    and keeps_the_best(messages, before.points, after.points)
}

// Each time keeps just one of an animal's points, and none of the others beats it.
spec fn keeps_the_best(messages: [Message], all: [Point], kept: [Point]) -> Bool {
  is_by_shown_time(kept) and (every point in kept { all.has(point) }) and every point in all {
    any best in kept {
      shown_time(best) == shown_time(point) and not beats(messages, point, best)
    }
  }
}

spec fn is_by_shown_time(points: [Point]) -> Bool {
  every j in 0..points.size {
    every i in 0..j { shown_time(points[i]) < shown_time(points[j]) }
  }
}

// README.md's rules, in their order.
spec fn beats(messages: [Message], one: Point, other: Point) -> Bool {
  (some(own), some(rival)) =
    (messages.get(one.message), messages.get(other.message)) else return true
  if (one.anchor is none) != (other.anchor is none) { return one.anchor is none }
  if own.copies.size != rival.copies.size { return own.copies.size > rival.copies.size }
  if came_first(own, rival) { return true }
  if came_first(rival, own) { return false }
  if own.kind != rival.kind { return own.kind < rival.kind }
  if one.message != other.message { one.message < other.message } else { one.slot < other.slot }
}

// Whether one of its copies has a time that's earlier than any of the rival's.
spec fn came_first(message: Message, rival: Message) -> Bool {
  any one in message.copies {
    one.time is some(early) and every other in rival.copies {
      if other.time is some(late) { early < late }
    }
  }
}

spec fn names_one_of(duplicate: Duplicate, all: [Point], kept: [Point]) -> Bool {
  all.has(duplicate.point)
    and kept.has(duplicate.kept)
    and shown_time(duplicate.point) == shown_time(duplicate.kept)
}

spec fn times_in(points: [Point], point: Point) -> Int { points.count(one => one == point) }

spec fn times_listed(all: [History], point: Point) -> Int {
  all.sum(history => times_in(history.points, point))
}

spec fn times_withheld(removed: [Duplicate], point: Point) -> Int {
  removed.count(duplicate => duplicate.point == point)
}

// Whether no two rows show the same animal and time, even from different collars.
pub spec fn has_no_repeated_time(all: [History]) -> Bool {
  every a, one in all {
    every b, other in all {
      every i, first in one.points {
        every j, second in other.points {
          if one.animal == other.animal and shown_time(first) == shown_time(second) {
            a == b and i == j
          }
        }
      }
    }
  }
}
