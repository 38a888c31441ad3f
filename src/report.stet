// The whole job, from the lines that were received to the text that is printed.
import ./account
import ./decoding { Decoded }
import ./deployments { Deployment, Deployments }
import ./duplicates { has_no_repeated_time }
import ./finishing
import ./histories { Animal, History, are_in_order }
import ./labels { label }
import ./layout { Layout }
import ./messages { Message }
import ./position { degrees_text, time_text }
import ./receptions
import ./tracks { Point }

pub data Report { track: Text, account: Text, has_unreadable_lines: Bool }

pub fn make(
  layout: Layout,
  take lines: List<List<u8>>,
  deployments: Deployments? = none,
  no_duplicates: Bool = false,
) -> Report {
  // Nothing after this can depend on the order in which the lines came.
  lines.sort()
  of_sorted(layout, lines, deployments, no_duplicates)
}

fn of_sorted(
  layout: Layout,
  lines: [List<u8>],
  deployments: Deployments?,
  no_duplicates: Bool,
) -> Report {
  // The rows go by animal and then by time. With the option, no two show both the same.
  claim before track_text(_, _, listed) {
    are_in_order(listed) and (not no_duplicates or has_no_repeated_time(listed))
  }

  Decoded { sifted, tracks: built, repeated, unreadable } = decoding.decode(layout, lines)
  finished = finishing.finish(sifted.messages, built, deployments, no_duplicates)
  Report {
    track: track_text(layout, sifted.messages, finished.histories),
    account: account.text(layout, sifted, finished, unreadable, repeated),
    has_unreadable_lines: not unreadable.is_empty(),
  }
}

fn track_text(layout: Layout, all: [Message], listed: [History]) -> Text {
  var track = "animal,time,latitude,longitude,message,anchor,copies,checksum\n"
  for history in listed {
    animal = animal_cell(history.animal)
    for point in history.points { track.add(track_row(layout, all, animal, point)) }
  }

  track
}

fn animal_cell(animal: Animal) -> Text {
  match animal {
    :numbered(collar) => "{collar}"
    :named(name) => name_cell(name)
  }
}

fn name_cell(name: Str) -> Text {
  if name.has(',') or name.has('"') { "\"{name.replace(`"`, `""`)}\"" } else { name }
}

// No other cell needs quotes, since the layout only allows plain names.
fn track_row(layout: Layout, all: [Message], animal: Str, point: Point) -> Text {
  message = all[point.message]
  :recovered(recovered) = message.outcome else panic("only a recovered message gives a point")
  checksum = if layout.kinds[message.kind].checksum is none {
    "none"
  } else if recovered.broken_ties > 0 {
    "broke tie"
  } else {
    "passed"
  }

  at = point.position
  place = "{time_text(at.time)},{degrees_text(at.latitude)},{degrees_text(at.longitude)}"
  anchor = if point.anchor is some(index) { label(layout, all[index].title()) } else { "" }
  "{animal},{place},{label(layout, message.title())},{anchor},{message.copies.size},{checksum}\n"
}

pub proof fn order_never_matters(
  layout: Layout,
  lines: List<List<u8>>,
  shuffled: List<List<u8>>,
  deployments: Deployments?,
  no_duplicates: Bool,
) {
  require is_permutation(lines, shuffled)
  claim if make(layout, lines, deployments, no_duplicates) returns first {
    if make(layout, shuffled, deployments, no_duplicates) returns second { first == second }
  }
}

// Timed lines can be given any number of times, and written in any way.
pub proof fn repeats_never_matter(
  layout: Layout,
  lines: List<List<u8>>,
  others: List<List<u8>>,
  deployments: Deployments?,
  no_duplicates: Bool,
) {
  require receptions.hold_the_same(lines.sorted(), others.sorted(), layout.window.needs_times())
  claim if make(layout, lines, deployments, no_duplicates) returns first {
    if make(layout, others, deployments, no_duplicates) returns second {
      first.track == second.track
    }
  }

  receptions.same_receptions(lines.sorted(), others.sorted(), layout.window.needs_times())
}

pub proof fn order_of_deployments_never_matters(
  layout: Layout,
  lines: List<List<u8>>,
  rows: [Deployment],
  shuffled: [Deployment],
  no_duplicates: Bool,
) {
  require is_permutation(rows, shuffled)
  claim if Deployments.of(rows) returns one {
    if Deployments.of(shuffled) returns other {
      if make(layout, lines, one, no_duplicates) returns first {
        if make(layout, lines, other, no_duplicates) returns second { first == second }
      }
    }
  }

  deployments.same_in_any_order(rows, shuffled)
}
