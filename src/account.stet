// The account of what isn't in the track: an entry for each such thing, and then the totals.
import codec
import ./anchors { Trouble }
import ./bits
import ./deployments { Deployment }
import ./duplicates { Duplicate }
import ./finishing { FinishedTrack }
import ./histories { History }
import ./judging { Loss }
import ./labels { anchor_label, label, position_label }
import ./layout { Layout, Window }
import ./messages { Message }
import ./position { time_text }
import ./receptions { Reception }
import ./reuse { Series }
import ./strays { Sifted, Stray }
import ./tracks { Withheld }
import ./wearers { Unworn }

pub fn text(
  layout: Layout,
  sifted: Sifted,
  track: FinishedTrack,
  unreadable: [List<u8>],
  repeated: Size,
) -> Text {
  all = sifted.messages
  var lines = ""
  for message in all {
    if message.outcome is :lost(loss) { lines.add(lost_entry(layout, message, loss)) }
  }

  for withheld in track.withheld { lines.add(unplaced_entry(layout, all, withheld)) }
  for unworn in track.unworn { lines.add(unworn_entry(layout, all, unworn)) }
  for duplicate in track.duplicates { lines.add(duplicate_entry(layout, all, duplicate)) }
  for stray in sifted.strays { lines.add(stray_entry(layout, stray)) }
  for reception in sifted.unrecognized { lines.add(unrecognized_entry(reception)) }
  for line in unreadable { lines.add(unreadable_entry(layout, line)) }
  for history in track.histories {
    for deployment in history.deployments { lines.add(deployment_entry(history, deployment)) }
  }

  for series in track.reused.keys().sorted_by(series => (series.collar, series.kind)) {
    lines.add(warning(layout, series, track.has_deployments))
  }

  lines + totals(sifted, track, unreadable.size, repeated)
}

fn lost_entry(layout: Layout, message: Message, loss: Loss) -> Text {
  copies = message.copies.size.with_noun("copy", "copies")
  "lost {label(layout, message.title())} ({copies}): {loss_text(loss)}\n"
}

fn loss_text(loss: Loss) -> Text {
  match loss {
    :tied(ties) => "the vote is tied on {ties.with_noun("bit", "bits")}"
    :fails_checksum => "it fails its checksum"
    :too_few_copies(needed) => "it takes {needed} copies to confirm it (see min-copies)"
    :too_unlike(ties) => "with {ties} tied bits, these may be copies of different messages"
    :reused_identity(_) => "two different messages have this identity (see window)"
    :tipped(_) => "copies that look like another message decided the vote"
  }
}

fn unplaced_entry(layout: Layout, all: [Message], withheld: Withheld) -> Text {
  message = all[withheld.message]
  withheld_entry(layout, message, withheld.slot, reason_text(layout, message, withheld))
}

fn reason_text(layout: Layout, message: Message, withheld: Withheld) -> Text {
  role = layout.kinds[message.kind].role
  match withheld.reason {
    :flaw(:no_fix, _) => "the collar marked it as missing"
    :flaw(:impossible, _) => "its place or time is out of range"
    :anchor(key, trouble) =>
      "its anchor ({anchor_label(layout, role, key)}) {trouble_text(trouble, layout.window)}"
    :reused(key, _) => "its anchor ({anchor_label(layout, role, key)}) may be from another round of its number (see window)"
  }
}

table trouble_text(trouble: Trouble, window: Window) -> Str {
  :never_arrived  | :lasting(_) => "never arrived within the window"
  :never_arrived  | _           => "never arrived"
  :not_recovered  | _           => "couldn't be recovered"
  :ambiguous      | _           => "could be any of several messages"
  :too_spread_out | _           => "was heard only partly within the window"
}

fn unworn_entry(layout: Layout, all: [Message], unworn: Unworn) -> Text {
  point = unworn.point
  reason = match unworn.reason {
    :unknown_collar => "collar {point.collar} has no deployment"
    :off_animal => "collar {point.collar} wasn't on an animal at {time_text(point.position.time)}"
  }

  withheld_entry(layout, all[point.message], point.slot, reason)
}

fn duplicate_entry(layout: Layout, all: [Message], duplicate: Duplicate) -> Text {
  Duplicate { point, kept } = duplicate
  reason = "same time as {position_label(layout, all[kept.message], kept.slot)}"
  withheld_entry(layout, all[point.message], point.slot, reason)
}

fn withheld_entry(layout: Layout, message: Message, slot: Size, reason: Str) -> Text {
  "withheld {position_label(layout, message, slot)}: {reason}\n"
}

fn stray_entry(layout: Layout, stray: Stray) -> Text {
  original = label(layout, stray.original)
  "stray {bits.to_hex(stray.reception.bits)}: probably a damaged copy of {original}\n"
}

fn unrecognized_entry(reception: Reception) -> Text {
  "unrecognized {bits.to_hex(reception.bits)}: no message has this length and type\n"
}

fn unreadable_entry(layout: Layout, line: [u8]) -> Text {
  form = if layout.window.needs_times() { "a time and then hex" } else { "hex" }
  "unreadable \"{codec.escape_bytes(line)}\": expected {form}\n"
}

fn deployment_entry(history: History, deployment: Deployment) -> Text {
  points = history.points_during(deployment)
  span = if points.first() is some(first) and points.last() is some(last) {
    ", {time_text(first.position.time)} to {time_text(last.position.time)}"
  } else {
    ""
  }

  "deployment {deployment.animal} (collar {deployment.collar}): {points.size} placed{span}\n"
}

// Without deployments, the output calls each collar an animal.
fn warning(layout: Layout, series: Series, has_deployments: Bool) -> Text {
  sender = if has_deployments { "collar" } else { "animal" }
  kind = layout.kinds[series.kind].name
  advice = if layout.window is :lasting(_) {
    "within the window (try a shorter one)"
  } else {
    "(see window)"
  }

  "warning: {sender} {series.collar} seems to reuse the numbers of {kind} {advice}\n"
}

fn totals(sifted: Sifted, track: FinishedTrack, unreadable: Size, repeated: Size) -> Text {
  all = sifted.messages
  recovered = all.count(message => message.outcome is :recovered(_))
  voted = all.sum(message => message.copies.size)
  stray = sifted.strays.size
  unrecognized = sifted.unrecognized.size
  repeats = if repeated > 0 { ", {repeated} repeated" } else { "" }
  placed = track.histories.sum(history => history.points.size)
  withheld = track.withheld.size + track.unworn.size + track.duplicates.size
  """
    receptions: {voted} voted, {stray} stray, {unrecognized} unrecognized, {unreadable} unreadable{repeats}
    messages: {recovered} recovered, {all.size - recovered} lost
    positions: {placed} placed, {withheld} withheld

    """
}
