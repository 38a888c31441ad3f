// Applies any deployments and `--no-duplicates` to the decoded positions.
import ./deployments { Deployments }
import ./duplicates { Duplicate, has_no_repeated_time }
import ./histories { History, are_in_order }
import ./messages { Message }
import ./reuse { Series }
import ./tracks { Tracks, Withheld, is_in_order }
import ./wearers { Assigned, Unworn }

// Each position of each recovered message is in just one of the four lists.
pub data FinishedTrack {
  histories: List<History>,
  withheld: List<Withheld>,
  unworn: List<Unworn>,
  duplicates: List<Duplicate>,
  reused: Set<Series>,
  has_deployments: Bool,  // true even if the file had no rows
}

pub fn finish(
  messages: [Message],
  take built: Tracks,
  deployments: Deployments?,
  no_duplicates: Bool,
) -> FinishedTrack {
  proved require every index in 1..built.points.size {
    is_in_order(built.points[index - 1], built.points[index])
  }

  proved require every point in built.points { point.message < messages.size }
  claim are_in_order(result.histories)
  claim if no_duplicates { has_no_repeated_time(result.histories) }

  Tracks { points, withheld, reused } = take built
  var assigned = match deployments {
    some(known) => wearers.assign(known, points)
    none => Assigned { histories: histories.by_collar(points), unworn: [] }
  }

  // This comes last, since a position that's withheld for another reason keeps that reason.
  removed: List<Duplicate> = if no_duplicates {
    duplicates.remove(messages, edit assigned.histories)
  } else {
    []
  }

  FinishedTrack {
    histories: assigned.histories,
    withheld,
    unworn: assigned.unworn,
    duplicates: removed,
    reused,
    has_deployments: deployments is not none,
  }
}
