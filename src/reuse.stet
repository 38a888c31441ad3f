// Notices when a collar's anchor numbers have wrapped, with no window or within it.
//
// An offset whose own anchor was never heard would then take another round's, and nothing about
// those two messages shows it. So the evidence is taken from all of the collar's anchors.
import ./anchors { AnchorKey, key_in }
import ./field { number_in }
import ./hearing { around, by_key_and_time, is_by_time }
import ./layout { Layout, Link, Window, heard_together, within_window }
import ./messages { Message }

// All of one collar's anchors of one kind.
pub data Series { collar: i128, kind: Size }

// One use of a number. `message` is an index into the messages, and only a recovered anchor of
// the link's kind has a `key`.
data Round { message: Size, key: AnchorKey?, heard: Moment? }

// Heavy damage can mimic reuse in an anchor or two.
const min_evidence = 3

// Returns each series whose numbers seem to be reused.
pub fn find(layout: Layout, messages: [Message]) -> Set<Series> {
  claim every series: Series {
    result.has(series) == seems_reused(layout, messages, series.collar, series.kind)
  }

  if layout.window is :never_reused { return Set() }
  is_shared = shared_names(layout, messages)
  var evidence = Map<Series, Int>()
  for done, message in messages {
    invariant every series: Series {
      (evidence.get(series) else 0) == messages[..done].count(
        one => one.name.first() == series.collar
          and one.kind == series.kind
          and shows_reuse(layout, messages, one)
      )
    }

    is_anchor = layout.kinds[message.kind].role is :anchor(_)
    if is_anchor and (message.outcome is :lost(:reused_identity(_)) or is_shared[done]) {
      evidence.increment(Series { collar: message.collar(), kind: message.kind })
    }
  }

  Set.of(evidence.keys().filter(series => evidence[series] >= min_evidence))
}

// For each message, whether some `from` line can't tell it from another recovered anchor that was
// heard within any window of it.
fn shared_names(layout: Layout, messages: [Message]) -> List<Bool> {
  claim result.size == messages.size
  claim every index, message in messages {
    result[index] == has_namesake(layout, messages, message)
  }

  var is_shared = List.filled(messages.size, false)
  for kind in layout.kinds {
    :offset(link, _) = kind.role else continue
    by_link = shared_by(link, layout.window, messages)
    is_shared = List.filled_by(messages.size, index => is_shared[index] or by_link[index])
  }

  is_shared
}

fn shared_by(link: Link, window: Window, messages: [Message]) -> List<Bool> {
  claim result.size == messages.size
  claim every index, message in messages {
    result[index] == (messages.count(other => are_namesakes(link, window, message, other)) >= 2)
  }

  all = List.filled_by(messages.size, index => Round {
    message: index,
    key: recovered_key(link, messages[index]),
    heard: messages[index].heard(),
  })

  prove every i, one in messages {
    every j, other in messages {
      are_namesakes(link, window, one, other) == collide(all[i], all[j], window)
    }
  }

  collisions(all, window)
}

spec fn collide(one: Round, other: Round, window: Window) -> Bool {
  one.key is not none and other.key == one.key and heard_together(one.heard, other.heard, window)
}

// For each round, whether another has its key and was heard within any window of it.
fn collisions(all: [Round], window: Window) -> List<Bool> {
  proved require every index, round in all { round.message == index }
  claim result.size == all.size
  claim every index, round in all {
    result[index] == (all.count(other => collide(round, other, window)) >= 2)
  }

  by_key = by_key_and_time(
    all.filter(round => round.key is not none),
    round => round.key,
    round => round.heard,
  )
  found = all.map(round => has_neighbor(by_key.get(round.key) else [], round, window))
  prove every index, round in all {
    found[index] == any other in all { other.message != index and collide(round, other, window) }
  }

  found
}

// Whether another of the rounds was heard within any window of this one.
fn has_neighbor(rounds: [Round], own: Round, window: Window) -> Bool {
  proved require is_by_time(rounds, round => round.heard)
  claim result == any other in rounds {
    other.message != own.message and heard_together(own.heard, other.heard, window)
  }

  around(rounds, round => round.heard, own.heard, window)
    .any(other => other.message != own.message and within_window(window, own.heard, other.heard))
}

// Returns none unless the message is a recovered anchor of the link's kind.
fn recovered_key(link: Link, message: Message) -> AnchorKey? {
  if message.kind != link.anchor { return none }
  :recovered(recovered) = message.outcome else return none
  key_in(message, link.anchor_fields, recovered.bits)
}

// Whether three of the collar's anchors of the kind show reuse, and the layout doesn't say `window
// none`.
pub spec fn seems_reused(layout: Layout, messages: [Message], collar: Int, kind: Int) -> Bool {
  layout.window is not :never_reused
    and messages.count(
      one => one.name.first() == collar and one.kind == kind and shows_reuse(layout, messages, one)
    ) >= 3
}

spec fn shows_reuse(layout: Layout, messages: [Message], anchor: Message) -> Bool {
  kind = layout.kinds.get(anchor.kind) else return false
  kind.role is :anchor(_)
    and (anchor.outcome is :lost(:reused_identity(_)) or has_namesake(layout, messages, anchor))
}

spec fn has_namesake(layout: Layout, messages: [Message], anchor: Message) -> Bool {
  any offset in layout.kinds {
    offset.role is :offset(link, _)
      and messages.count(other => are_namesakes(link, layout.window, anchor, other)) >= 2
  }
}

spec fn are_namesakes(link: Link, window: Window, one: Message, other: Message) -> Bool {
  are_named_alike(link, one, other)
    and heard_together(one.hearing?.middle, other.hearing?.middle, window)
}

// Whether both are recovered anchors of one collar, which the `from` line can't tell apart.
spec fn are_named_alike(link: Link, one: Message, other: Message) -> Bool {
  (:recovered(first), :recovered(second)) = (one.outcome, other.outcome) else return false
  one.kind == link.anchor
    and other.kind == link.anchor
    and one.name.first() == other.name.first()
    and link.anchor_fields.map(field => number_in(field, first.bits))
      == link.anchor_fields.map(field => number_in(field, second.bits))
}
