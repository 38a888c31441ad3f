// What the claims about duplicates mean. These call none of the code that ranks the positions.
part of duplicates

spec fn are_from(messages: [Message], points: [Point]) -> Bool {
  every point in points { point.message < messages.size }
}

// The millisecond that the point's row shows.
spec fn shown_time(point: Point) -> Int { point.position.place().time.floor_div(1_000_000) }

spec fn are_duplicates(one: Point, other: Point) -> Bool {
  one.collar == other.collar and shown_time(one) == shown_time(other)
}

// The points are by animal and then by time, and no two rows show both the same.
pub spec fn is_strictly_in_order(points: [Point]) -> Bool {
  every j in 0..points.size {
    every i in 0..j {
      points[i].collar < points[j].collar
        or (points[i].collar == points[j].collar and shown_time(points[i]) < shown_time(points[j]))
    }
  }
}

// Each animal and time keeps just one of its points, and none of the others beats it.
spec fn keeps_the_best(messages: [Message], all: [Point], kept: [Point]) -> Bool {
  is_strictly_in_order(kept) and (every point in kept { all.has(point) }) and every point in all {
    any best in kept {
      are_duplicates(point, best) and not beats(messages, point, best)
    }
  }
}

// The same with deployments, where an animal's duplicates may be in different stretches.
spec fn keeps_the_best_by_name(messages: [Message], all: [Stretch], kept: [Stretch]) -> Bool {
  have_same_deployments(kept, all)
    and has_no_repeated_time(kept)
    and (every at, stretch in kept {
      is_by_shown_time(stretch.points)
        and every point in stretch.points { all[at].points.has(point) }
    })
    and every stretch in all {
      every point in stretch.points {
        any other in kept {
          other.deployment.animal == stretch.deployment.animal and any best in other.points {
            shown_time(best) == shown_time(point) and not beats(messages, point, best)
          }
        }
      }
    }
}

spec fn have_same_deployments(stretches: [Stretch], others: [Stretch]) -> Bool {
  stretches.size == others.size
    and every at, stretch in stretches { stretch.deployment == others[at].deployment }
}

spec fn is_by_shown_time(points: [Point]) -> Bool {
  every j in 0..points.size {
    every i in 0..j { shown_time(points[i]) < shown_time(points[j]) }
  }
}

// README.md's rules, in their order.
spec fn beats(messages: [Message], one: Point, other: Point) -> Bool {
  (some(own), some(rival)) =
    (messages.get(one.message), messages.get(other.message)) else return true
  if (one.anchor is none) != (other.anchor is none) { return one.anchor is none }
  if own.copies.size != rival.copies.size { return own.copies.size > rival.copies.size }
  if came_first(own, rival) { return true }
  if came_first(rival, own) { return false }
  if own.kind != rival.kind { return own.kind < rival.kind }
  if one.message != other.message { one.message < other.message } else { one.slot < other.slot }
}

// Whether one of its copies has a time that's earlier than any of the rival's.
spec fn came_first(message: Message, rival: Message) -> Bool {
  any one in message.copies {
    one.stamp is some(early) and every other in rival.copies {
      if other.stamp is some(late) { early < late }
    }
  }
}

spec fn names_one_of(duplicate: Duplicate, kept: [Point]) -> Bool {
  kept.has(duplicate.kept) and are_duplicates(duplicate.point, duplicate.kept)
}

spec fn names_one_by_name(duplicate: Duplicate, all: [Stretch], kept: [Stretch]) -> Bool {
  shown_time(duplicate.point) == shown_time(duplicate.kept) and any one in all {
    one.points.has(duplicate.point) and any other in kept {
      other.points.has(duplicate.kept) and other.deployment.animal == one.deployment.animal
    }
  }
}

spec fn times_in(points: [Point], point: Point) -> Int { points.count(one => one == point) }

spec fn times_listed(stretches: [Stretch], point: Point) -> Int {
  stretches.sum(stretch => times_in(stretch.points, point))
}

spec fn times_withheld(removed: [Duplicate], point: Point) -> Int {
  removed.count(duplicate => duplicate.point == point)
}

// Whether no two rows show the same name and time, even from different collars.
pub spec fn has_no_repeated_time(stretches: [Stretch]) -> Bool {
  every a, one in stretches {
    every b, other in stretches {
      every i, first in one.points {
        every j, second in other.points {
          if one.deployment.animal == other.deployment.animal
              and shown_time(first) == shown_time(second) {
            a == b and i == j
          }
        }
      }
    }
  }
}
