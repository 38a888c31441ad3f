// The whole job, from the lines that were received to the text that is printed.
import codec
import ./anchors { AnchorKey, Trouble }
import ./bits
import ./decoding { Decoded }
import ./deployments { Deployment, Deployments }
import ./duplicates { Duplicate, has_no_repeated_time, is_strictly_in_order }
import ./layout { Layout, Role }
import ./messages { Loss, Message, Title }
import ./position { degrees_text, moment_text, time_text }
import ./receptions
import ./strays { Sifted }
import ./tracks { Point, Tracks, Withheld }
import ./wearers { Assigned, Stretch, Unworn }

pub data Report { track: Text, account: Text, has_unreadable_lines: Bool }

pub fn make(
  layout: Layout,
  take lines: List<List<u8>>,
  deployments: Deployments? = none,
  no_duplicates: Bool = false,
) -> Report {
  // Nothing after this can depend on the order in which the lines came.
  lines.sort()
  of_sorted(layout, lines, deployments, no_duplicates)
}

fn of_sorted(
  layout: Layout,
  lines: [List<u8>],
  deployments: Deployments?,
  no_duplicates: Bool,
) -> Report {
  // With the option, no two rows show the same animal and time.
  claim before track_text(_, _, points, worn) {
    if no_duplicates {
      match worn {
        some(listed) => has_no_repeated_time(listed.stretches)
        none => is_strictly_in_order(points)
      }
    }
  }

  Decoded { sifted, tracks: decoded, repeated, unreadable } = decoding.decode(layout, lines)
  var built = decoded
  var assigned = deployments.map(known => wearers.assign(known, built.points))

  // This comes last, since a position that's withheld for another reason keeps that reason.
  removed: List<Duplicate> = if not no_duplicates {
    []
  } else if edit assigned is some(worn) {
    duplicates.remove_from_each(sifted.messages, edit worn.stretches)
  } else {
    duplicates.remove(sifted.messages, edit built.points)
  }

  Report {
    track: track_text(layout, sifted.messages, built.points, assigned),
    account: entries(layout, sifted, built, assigned, removed, unreadable)
      + totals(sifted, built, assigned, removed.size, unreadable.size, repeated),
    has_unreadable_lines: not unreadable.is_empty(),
  }
}

fn track_text(layout: Layout, all: [Message], points: [Point], assigned: Assigned?) -> Text {
  var track = "animal,time,latitude,longitude,message,anchor,copies,checksum\n"
  if assigned?.stretches is some(stretches) {
    for stretch in stretches {
      animal = name_cell(stretch.deployment.animal)
      for point in stretch.points { track.add(track_row(layout, all, animal, point)) }
    }
  } else {
    for point in points { track.add(track_row(layout, all, "{point.collar}", point)) }
  }

  track
}

fn name_cell(name: Str) -> Text {
  if name.has(',') or name.has('"') { "\"{name.replace(`"`, `""`)}\"" } else { name }
}

// No other cell needs quotes, since the layout only allows plain names.
fn track_row(layout: Layout, all: [Message], animal: Str, point: Point) -> Text {
  message = all[point.message]
  :recovered(recovered) = message.outcome else panic("only a recovered message gives a point")
  checksum = if layout.kinds[message.kind].checksum is none {
    "none"
  } else if recovered.broken_ties > 0 {
    "broke tie"
  } else {
    "passed"
  }

  at = point.position
  place = "{time_text(at.time)},{degrees_text(at.latitude)},{degrees_text(at.longitude)}"
  anchor = if point.anchor is some(index) { label(layout, all[index].title()) } else { "" }
  "{animal},{place},{label(layout, message.title())},{anchor},{message.copies.size},{checksum}\n"
}

// Names a message by what it holds. A line number would change with the order of the input.
fn label(layout: Layout, title: Title) -> Text {
  kind = layout.kinds[title.kind]
  var text = copy kind.name
  for index, field in kind.naming { text.add(" {field.name}={title.name[index]}") }
  if title.heard is some(heard) { text.add(" heard {moment_text(heard)}") }
  text
}

fn entries(
  layout: Layout,
  sifted: Sifted,
  built: Tracks,
  assigned: Assigned?,
  removed: [Duplicate],
  unreadable: [List<u8>],
) -> Text {
  var text = ""
  for message in sifted.messages {
    :lost(loss) = message.outcome else continue
    copies = message.copies.size.with_noun("copy", "copies")
    text.add("lost {label(layout, message.title())} ({copies}): {loss_text(loss)}\n")
  }

  for withheld in built.withheld {
    message = sifted.messages[withheld.message]
    text.add(withheld_entry(layout, message, withheld.slot, reason_text(layout, message, withheld)))
  }

  for unworn in assigned?.unworn else [] {
    message = sifted.messages[unworn.point.message]
    text.add(withheld_entry(layout, message, unworn.point.slot, unworn_text(unworn)))
  }

  for duplicate in removed {
    Duplicate { point, kept } = duplicate
    reason = "same time as {position_label(layout, sifted.messages[kept.message], kept.slot)}"
    text.add(withheld_entry(layout, sifted.messages[point.message], point.slot, reason))
  }

  for stray in sifted.strays {
    original = label(layout, stray.original)
    text.add("stray {bits.to_hex(stray.reception.bits)}: probably a damaged copy of {original}\n")
  }

  for reception in sifted.unrecognized {
    text.add("unrecognized {bits.to_hex(reception.bits)}: no message has this length and type\n")
  }

  form = if layout.window is none { "hex" } else { "a time and then hex" }
  for line in unreadable {
    text.add("unreadable \"{codec.escape_bytes(line)}\": expected {form}\n")
  }

  for stretch in assigned?.stretches else [] { text.add(deployment_entry(stretch)) }

  sender = if assigned is none { "animal" } else { "collar" }
  advice = if layout.window is none {
    "(see window)"
  } else {
    "within the window (try a shorter one)"
  }

  for series in built.reused.keys().sorted_by(series => (series.collar, series.kind)) {
    kind = layout.kinds[series.kind].name
    text.add("warning: {sender} {series.collar} seems to reuse the numbers of {kind} {advice}\n")
  }

  text
}

fn loss_text(loss: Loss) -> Text {
  match loss {
    :tied(ties) => "the vote is tied on {ties.with_noun("bit", "bits")}"
    :fails_checksum => "it fails its checksum"
    :too_few_copies(needed) => "it takes {needed} copies to confirm it (see min-copies)"
    :too_unlike(ties) => "with {ties} tied bits, these may be copies of different messages"
    :reused_identity(_) => "two different messages have this identity (see window)"
    :tipped(_) => "copies that look like another message decided the vote"
  }
}

fn withheld_entry(layout: Layout, message: Message, slot: Size, reason: Str) -> Text {
  "withheld {position_label(layout, message, slot)}: {reason}\n"
}

fn position_label(layout: Layout, message: Message, slot: Size) -> Text {
  has_several = layout.kinds[message.kind].role is :offset(_, slots) and slots.size > 1
  which = if has_several { ", position {slot + 1}" } else { "" }
  "{label(layout, message.title())}{which}"
}

fn reason_text(layout: Layout, message: Message, withheld: Withheld) -> Text {
  role = layout.kinds[message.kind].role
  match withheld.reason {
    :flaw(:no_fix, _) => "the collar marked it as missing"
    :flaw(:impossible, _) => "its place or time is out of range"
    :anchor(key, trouble) => "its anchor ({anchor_label(layout, role, key)}) {trouble_text(trouble, layout.window is not none)}"
    :reused(key, _) => "its anchor ({anchor_label(layout, role, key)}) may be from another round of its number (see window)"
  }
}

fn unworn_text(unworn: Unworn) -> Text {
  collar = unworn.point.collar
  match unworn.reason {
    :unknown_collar => "collar {collar} has no deployment"
    :off_animal => "collar {collar} wasn't on an animal at {time_text(unworn.point.position.time)}"
  }
}

fn deployment_entry(stretch: Stretch) -> Text {
  Stretch { deployment, points } = stretch
  span = if points.first() is some(first) and points.last() is some(last) {
    ", {time_text(first.position.time)} to {time_text(last.position.time)}"
  } else {
    ""
  }

  "deployment {deployment.animal} (collar {deployment.collar}): {points.size} placed{span}\n"
}

fn anchor_label(layout: Layout, role: Role, key: AnchorKey) -> Text {
  :offset(link, _) = role else panic("only an offset has an anchor")
  kind = layout.kinds[link.anchor]
  var text = "{kind.name} {kind.animal.name}={key.collar}"
  for index, field in link.anchor_fields { text.add(" {field.name}={key.values[index]}") }
  text
}

table trouble_text(trouble: Trouble, has_window: Bool) -> Str {
  :never_arrived  | false => "never arrived"
  :never_arrived  | true  => "never arrived within the window"
  :not_recovered  | _     => "couldn't be recovered"
  :ambiguous      | _     => "could be any of several messages"
  :too_spread_out | _     => "was heard only partly within the window"
}

fn totals(
  sifted: Sifted,
  built: Tracks,
  assigned: Assigned?,
  removed: Size,
  unreadable: Size,
  repeated: Size,
) -> Text {
  all = sifted.messages
  recovered = all.count(message => message.outcome is :recovered(_))
  voted = all.sum(message => message.copies.size)
  stray = sifted.strays.size
  unrecognized = sifted.unrecognized.size
  repeats = if repeated > 0 { ", {repeated} repeated" } else { "" }
  placed = assigned?.stretches.sum(stretch => stretch.points.size) else built.points.size
  withheld = built.withheld.size + (assigned?.unworn.size else 0) + removed
  """
    receptions: {voted} voted, {stray} stray, {unrecognized} unrecognized, {unreadable} unreadable{repeats}
    messages: {recovered} recovered, {all.size - recovered} lost
    positions: {placed} placed, {withheld} withheld

    """
}

pub proof fn order_never_matters(
  layout: Layout,
  lines: List<List<u8>>,
  shuffled: List<List<u8>>,
  deployments: Deployments?,
  no_duplicates: Bool,
) {
  require is_permutation(lines, shuffled)
  claim if make(layout, lines, deployments, no_duplicates) returns first {
    if make(layout, shuffled, deployments, no_duplicates) returns second { first == second }
  }
}

// Timed lines can be given any number of times, and written in any way.
pub proof fn repeats_never_matter(
  layout: Layout,
  lines: List<List<u8>>,
  others: List<List<u8>>,
  deployments: Deployments?,
  no_duplicates: Bool,
) {
  require receptions.hold_the_same(lines.sorted(), others.sorted(), layout.window is not none)
  claim if make(layout, lines, deployments, no_duplicates) returns first {
    if make(layout, others, deployments, no_duplicates) returns second {
      first.track == second.track
    }
  }

  receptions.same_receptions(lines.sorted(), others.sorted(), layout.window is not none)
}

pub proof fn order_of_deployments_never_matters(
  layout: Layout,
  lines: List<List<u8>>,
  rows: [Deployment],
  shuffled: [Deployment],
  no_duplicates: Bool,
) {
  require is_permutation(rows, shuffled)
  claim if Deployments.of(rows) returns one {
    if Deployments.of(shuffled) returns other {
      if make(layout, lines, one, no_duplicates) returns first {
        if make(layout, lines, other, no_duplicates) returns second { first == second }
      }
    }
  }

  deployments.same_in_any_order(rows, shuffled)
}
