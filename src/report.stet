// The whole job, from the lines that were received to the text that is printed.
import codec
import ./anchors { AnchorKey, Trouble }
import ./bits
import ./decoding { Decoded }
import ./deployments { Deployment, Deployments }
import ./duplicates { Duplicate, has_no_repeated_time }
import ./finishing { FinishedTrack }
import ./histories { Animal, History, are_in_order }
import ./layout { Layout, Role }
import ./messages { Loss, Message, Title }
import ./position { degrees_text, moment_text, time_text }
import ./receptions
import ./strays { Sifted }
import ./tracks { Point, Withheld }
import ./wearers { Unworn }

pub data Report { track: Text, account: Text, has_unreadable_lines: Bool }

pub fn make(
  layout: Layout,
  take lines: List<List<u8>>,
  deployments: Deployments? = none,
  no_duplicates: Bool = false,
) -> Report {
  // Nothing after this can depend on the order in which the lines came.
  lines.sort()
  of_sorted(layout, lines, deployments, no_duplicates)
}

fn of_sorted(
  layout: Layout,
  lines: [List<u8>],
  deployments: Deployments?,
  no_duplicates: Bool,
) -> Report {
  // The rows go by animal and then by time. With the option, no two show both the same.
  claim before track_text(_, _, listed) {
    are_in_order(listed) and (not no_duplicates or has_no_repeated_time(listed))
  }

  Decoded { sifted, tracks: built, repeated, unreadable } = decoding.decode(layout, lines)
  finished = finishing.finish(sifted.messages, built, deployments, no_duplicates)
  Report {
    track: track_text(layout, sifted.messages, finished.histories),
    account: entries(layout, sifted, finished, unreadable)
      + totals(sifted, finished, unreadable.size, repeated),
    has_unreadable_lines: not unreadable.is_empty(),
  }
}

fn track_text(layout: Layout, all: [Message], listed: [History]) -> Text {
  var track = "animal,time,latitude,longitude,message,anchor,copies,checksum\n"
  for history in listed {
    animal = animal_cell(history.animal)
    for point in history.points { track.add(track_row(layout, all, animal, point)) }
  }

  track
}

fn animal_cell(animal: Animal) -> Text {
  match animal {
    :numbered(collar) => "{collar}"
    :named(name) => name_cell(name)
  }
}

fn name_cell(name: Str) -> Text {
  if name.has(',') or name.has('"') { "\"{name.replace(`"`, `""`)}\"" } else { name }
}

// No other cell needs quotes, since the layout only allows plain names.
fn track_row(layout: Layout, all: [Message], animal: Str, point: Point) -> Text {
  message = all[point.message]
  :recovered(recovered) = message.outcome else panic("only a recovered message gives a point")
  checksum = if layout.kinds[message.kind].checksum is none {
    "none"
  } else if recovered.broken_ties > 0 {
    "broke tie"
  } else {
    "passed"
  }

  at = point.position
  place = "{time_text(at.time)},{degrees_text(at.latitude)},{degrees_text(at.longitude)}"
  anchor = if point.anchor is some(index) { label(layout, all[index].title()) } else { "" }
  "{animal},{place},{label(layout, message.title())},{anchor},{message.copies.size},{checksum}\n"
}

// Names a message by what it holds. A line number would change with the order of the input.
fn label(layout: Layout, title: Title) -> Text {
  kind = layout.kinds[title.kind]
  var text = copy kind.name
  for index, field in kind.naming { text.add(" {field.name}={title.name[index]}") }
  if title.heard is some(heard) { text.add(" heard {moment_text(heard)}") }
  text
}

fn entries(layout: Layout, sifted: Sifted, track: FinishedTrack, unreadable: [List<u8>]) -> Text {
  var text = ""
  for message in sifted.messages {
    :lost(loss) = message.outcome else continue
    copies = message.copies.size.with_noun("copy", "copies")
    text.add("lost {label(layout, message.title())} ({copies}): {loss_text(loss)}\n")
  }

  for withheld in track.withheld {
    message = sifted.messages[withheld.message]
    text.add(withheld_entry(layout, message, withheld.slot, reason_text(layout, message, withheld)))
  }

  for unworn in track.unworn {
    message = sifted.messages[unworn.point.message]
    text.add(withheld_entry(layout, message, unworn.point.slot, unworn_text(unworn)))
  }

  for duplicate in track.duplicates {
    Duplicate { point, kept } = duplicate
    reason = "same time as {position_label(layout, sifted.messages[kept.message], kept.slot)}"
    text.add(withheld_entry(layout, sifted.messages[point.message], point.slot, reason))
  }

  for stray in sifted.strays {
    original = label(layout, stray.original)
    text.add("stray {bits.to_hex(stray.reception.bits)}: probably a damaged copy of {original}\n")
  }

  for reception in sifted.unrecognized {
    text.add("unrecognized {bits.to_hex(reception.bits)}: no message has this length and type\n")
  }

  form = if layout.window is none { "hex" } else { "a time and then hex" }
  for line in unreadable {
    text.add("unreadable \"{codec.escape_bytes(line)}\": expected {form}\n")
  }

  for history in track.histories {
    for deployment in history.deployments { text.add(deployment_entry(history, deployment)) }
  }

  sender = if track.has_deployments { "collar" } else { "animal" }
  advice = if layout.window is none {
    "(see window)"
  } else {
    "within the window (try a shorter one)"
  }

  for series in track.reused.keys().sorted_by(series => (series.collar, series.kind)) {
    kind = layout.kinds[series.kind].name
    text.add("warning: {sender} {series.collar} seems to reuse the numbers of {kind} {advice}\n")
  }

  text
}

fn loss_text(loss: Loss) -> Text {
  match loss {
    :tied(ties) => "the vote is tied on {ties.with_noun("bit", "bits")}"
    :fails_checksum => "it fails its checksum"
    :too_few_copies(needed) => "it takes {needed} copies to confirm it (see min-copies)"
    :too_unlike(ties) => "with {ties} tied bits, these may be copies of different messages"
    :reused_identity(_) => "two different messages have this identity (see window)"
    :tipped(_) => "copies that look like another message decided the vote"
  }
}

fn withheld_entry(layout: Layout, message: Message, slot: Size, reason: Str) -> Text {
  "withheld {position_label(layout, message, slot)}: {reason}\n"
}

fn position_label(layout: Layout, message: Message, slot: Size) -> Text {
  has_several = layout.kinds[message.kind].role is :offset(_, slots) and slots.size > 1
  which = if has_several { ", position {slot + 1}" } else { "" }
  "{label(layout, message.title())}{which}"
}

fn reason_text(layout: Layout, message: Message, withheld: Withheld) -> Text {
  role = layout.kinds[message.kind].role
  match withheld.reason {
    :flaw(:no_fix, _) => "the collar marked it as missing"
    :flaw(:impossible, _) => "its place or time is out of range"
    :anchor(key, trouble) => "its anchor ({anchor_label(layout, role, key)}) {trouble_text(trouble, layout.window is not none)}"
    :reused(key, _) => "its anchor ({anchor_label(layout, role, key)}) may be from another round of its number (see window)"
  }
}

fn unworn_text(unworn: Unworn) -> Text {
  collar = unworn.point.collar
  match unworn.reason {
    :unknown_collar => "collar {collar} has no deployment"
    :off_animal => "collar {collar} wasn't on an animal at {time_text(unworn.point.position.time)}"
  }
}

fn deployment_entry(history: History, deployment: Deployment) -> Text {
  points = history.points_during(deployment)
  span = if points.first() is some(first) and points.last() is some(last) {
    ", {time_text(first.position.time)} to {time_text(last.position.time)}"
  } else {
    ""
  }

  "deployment {deployment.animal} (collar {deployment.collar}): {points.size} placed{span}\n"
}

fn anchor_label(layout: Layout, role: Role, key: AnchorKey) -> Text {
  :offset(link, _) = role else panic("only an offset has an anchor")
  kind = layout.kinds[link.anchor]
  var text = "{kind.name} {kind.animal.name}={key.collar}"
  for index, field in link.anchor_fields { text.add(" {field.name}={key.values[index]}") }
  text
}

table trouble_text(trouble: Trouble, has_window: Bool) -> Str {
  :never_arrived  | false => "never arrived"
  :never_arrived  | true  => "never arrived within the window"
  :not_recovered  | _     => "couldn't be recovered"
  :ambiguous      | _     => "could be any of several messages"
  :too_spread_out | _     => "was heard only partly within the window"
}

fn totals(sifted: Sifted, track: FinishedTrack, unreadable: Size, repeated: Size) -> Text {
  all = sifted.messages
  recovered = all.count(message => message.outcome is :recovered(_))
  voted = all.sum(message => message.copies.size)
  stray = sifted.strays.size
  unrecognized = sifted.unrecognized.size
  repeats = if repeated > 0 { ", {repeated} repeated" } else { "" }
  placed = track.histories.sum(history => history.points.size)
  withheld = track.withheld.size + track.unworn.size + track.duplicates.size
  """
    receptions: {voted} voted, {stray} stray, {unrecognized} unrecognized, {unreadable} unreadable{repeats}
    messages: {recovered} recovered, {all.size - recovered} lost
    positions: {placed} placed, {withheld} withheld

    """
}

pub proof fn order_never_matters(
  layout: Layout,
  lines: List<List<u8>>,
  shuffled: List<List<u8>>,
  deployments: Deployments?,
  no_duplicates: Bool,
) {
  require is_permutation(lines, shuffled)
  claim if make(layout, lines, deployments, no_duplicates) returns first {
    if make(layout, shuffled, deployments, no_duplicates) returns second { first == second }
  }
}

// Timed lines can be given any number of times, and written in any way.
pub proof fn repeats_never_matter(
  layout: Layout,
  lines: List<List<u8>>,
  others: List<List<u8>>,
  deployments: Deployments?,
  no_duplicates: Bool,
) {
  require receptions.hold_the_same(lines.sorted(), others.sorted(), layout.window is not none)
  claim if make(layout, lines, deployments, no_duplicates) returns first {
    if make(layout, others, deployments, no_duplicates) returns second {
      first.track == second.track
    }
  }

  receptions.same_receptions(lines.sorted(), others.sorted(), layout.window is not none)
}

pub proof fn order_of_deployments_never_matters(
  layout: Layout,
  lines: List<List<u8>>,
  rows: [Deployment],
  shuffled: [Deployment],
  no_duplicates: Bool,
) {
  require is_permutation(rows, shuffled)
  claim if Deployments.of(rows) returns one {
    if Deployments.of(shuffled) returns other {
      if make(layout, lines, one, no_duplicates) returns first {
        if make(layout, lines, other, no_duplicates) returns second { first == second }
      }
    }
  }

  deployments.same_in_any_order(rows, shuffled)
}
