// Notices when a collar's anchor numbers have wrapped, though the layout has no `window` line.
//
// An offset whose own anchor was never heard would then take another round's, and nothing about
// those two messages shows it. So the evidence is taken from all of the animal's anchors.
import ./anchors { AnchorKey }
import ./field { number_in }
import ./layout { Kind, Layout, Link, heard_together }
import ./messages { Message }

// All of one animal's anchors of one kind.
pub data Series { animal: i128, kind: Size }

// Heavy damage can mimic reuse in an anchor or two.
const min_evidence = 3

// Returns each series whose numbers seem to be reused.
pub fn find(layout: Layout, messages: [Message]) -> Set<Series> {
  claim every series: Series {
    result.has(series) == seems_reused(layout, messages, series.animal, series.kind)
  }

  if layout.has_window_line { return Set() }
  is_shared = shared_names(layout, messages)
  var evidence = Map<Series, Int>()
  for done, message in messages {
    invariant every series: Series {
      (evidence.get(series) else 0) == messages[..done].count(
        one => one.name.first() == series.animal
          and one.kind == series.kind
          and shows_reuse(layout, messages, one)
      )
    }

    is_anchor = layout.kinds[message.kind].role is :anchor(_)
    if is_anchor and (message.outcome is :lost(:reused_identity(_)) or is_shared[done]) {
      evidence.increment(Series { animal: message.animal(), kind: message.kind })
    }
  }

  Set.of(evidence.keys().filter(series => evidence[series] >= min_evidence))
}

// For each message, whether some `from` line can't tell it from another recovered anchor.
fn shared_names(layout: Layout, messages: [Message]) -> List<Bool> {
  claim result.size == messages.size
  claim every index, message in messages {
    result[index] == has_namesake(layout, messages, message)
  }

  var is_shared = List.filled(messages.size, false)
  for kind in layout.kinds {
    :offset(link, _) = kind.role else continue
    by_link = shared_by(link, messages)
    is_shared = List.filled_by(messages.size, index => is_shared[index] or by_link[index])
  }

  is_shared
}

fn shared_by(link: Link, messages: [Message]) -> List<Bool> {
  claim result.size == messages.size
  claim every index, message in messages {
    result[index] == (messages.count(other => are_named_alike(link, message, other)) >= 2)
  }

  keys = messages.map(message => key_of(link, message))
  var counts = Map<AnchorKey, Int>()
  for done, key in keys {
    invariant every name: AnchorKey {
      (counts.get(name) else 0) == keys[..done].count(other => other == name)
    }

    if key is some(name) { counts.increment(name) }
  }

  prove every i, one in messages {
    every j, other in messages {
      are_named_alike(link, one, other) == (keys[i] is not none and keys[j] == keys[i])
    }
  }

  prove every i, one in messages {
    messages.count(other => are_named_alike(link, one, other))
      == keys.count(other => keys[i] is not none and other == keys[i])
  }

  keys.map(key => key is some(name) and counts[name] >= 2)
}

// Returns none unless the message is a recovered anchor of the link's kind.
fn key_of(link: Link, message: Message) -> AnchorKey? {
  if message.kind != link.anchor { return none }
  :recovered(recovered) = message.outcome else return none
  AnchorKey {
    animal: message.animal(),
    values: link.anchor_fields.map(field => field.count(recovered.bits)),
  }
}

// Whether three of the animal's anchors of the kind show reuse, and the layout doesn't say `window
// none`.
pub spec fn seems_reused(layout: Layout, messages: [Message], animal: Int, kind: Int) -> Bool {
  (not layout.has_window_line or layout.window is not none)
    and messages.count(
      one => one.name.first() == animal and one.kind == kind and shows_reuse(layout, messages, one)
    ) >= 3
}

spec fn shows_reuse(layout: Layout, messages: [Message], anchor: Message) -> Bool {
  kind = layout.kinds.get(anchor.kind) else return false
  kind.role is :anchor(_)
    and (anchor.outcome is :lost(:reused_identity(_)) or has_namesake(layout, messages, anchor))
}

spec fn has_namesake(layout: Layout, messages: [Message], anchor: Message) -> Bool {
  any offset in layout.kinds {
    offset.role is :offset(link, _)
      and messages.count(other => are_namesakes(link, layout.window, anchor, other)) >= 2
  }
}

spec fn are_namesakes(link: Link, window: Duration?, one: Message, other: Message) -> Bool {
  are_named_alike(link, one, other)
    and heard_together(one.hearing?.middle, other.hearing?.middle, window)
}

// Whether both are recovered anchors of one animal, which the `from` line can't tell apart.
spec fn are_named_alike(link: Link, one: Message, other: Message) -> Bool {
  (:recovered(first), :recovered(second)) = (one.outcome, other.outcome) else return false
  one.kind == link.anchor
    and other.kind == link.anchor
    and one.name.first() == other.name.first()
    and link.anchor_fields.map(field => number_in(field, first.bits))
      == link.anchor_fields.map(field => number_in(field, second.bits))
}
