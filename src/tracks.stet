// Turns recovered messages into each animal's track.
import ./anchors { AnchorKey, Candidate, Trouble }
import ./field { Field }
import ./layout { Layout, Link, PositionFields }
import ./messages { Message }
import ./position { Flaw, Position, locate }

// `message` and `anchor` are indexes into the messages. Only an offset has an anchor.
pub data Point { animal: i128, position: Position, message: Size, anchor: Size? }

// A position of a recovered message that isn't in the track. `slot` says which of the message's
// positions it is.
pub data Withheld { message: Size, slot: Size, reason: Reason }

pub type Reason = flaw(Flaw) | anchor(AnchorKey, Trouble)

pub data Tracks { points: List<Point> = [], withheld: List<Withheld> = [] }

spec fn is_in_order(first: Point, next: Point) -> Bool {
  first.animal < next.animal
    or (first.animal == next.animal and first.position.time <= next.position.time)
}

// The point is from a recovered message of its animal, and if that is an offset, it counts from the
// anchor that the offset names.
spec fn has_own_anchor(layout: Layout, messages: [Message], point: Point) -> Bool {
  message = messages.get(point.message) else return false
  kind = layout.kinds.get(message.kind) else return false
  :recovered(recovered) = message.outcome else return false
  message.name.first() == point.animal and match kind.role {
    :anchor(_) => point.anchor is none
    :offset(link, _) => point.anchor is some(index)
      and messages.get(index) is some(anchor)
      and answers_to(anchor, link, key_in(message, link.own_fields, recovered.bits))
      and anchors.heard_together(anchor.heard(), message.heard(), layout.window)
    :other => false
  }
}

spec fn answers_to(anchor: Message, link: Link, key: AnchorKey) -> Bool {
  anchor.kind == link.anchor
    and anchor.outcome is :recovered(recovered)
    and key_in(anchor, link.anchor_fields, recovered.bits) == key
}

spec fn describes(candidate: Candidate, messages: [Message], link: Link) -> Bool {
  candidate.position is none
    or (messages.get(candidate.message) is some(anchor)
      and answers_to(anchor, link, candidate.key)
      and candidate.heard == anchor.heard())
}

pub fn build(layout: Layout, messages: [Message]) -> Tracks {
  claim every index in 1..result.points.size {
    is_in_order(result.points[index - 1], result.points[index])
  }

  claim every point in result.points { has_own_anchor(layout, messages, point) }

  var tracks = Tracks {}
  for kind_index, kind in layout.kinds {
    invariant every point in tracks.points { has_own_anchor(layout, messages, point) }

    match kind.role {
      :anchor(fields) => tracks.add_anchors(layout, messages, kind_index, fields)
      :offset(link, slots) => tracks.add_offsets(layout, messages, kind_index, link, slots)
      :other => {}
    }
  }

  tracks.points.sort_by(point => (point.animal, point.position.time))
  tracks.withheld.sort_by(withheld => withheld.message)
  tracks
}

fn Tracks.add_anchors(
  edit self,
  layout: Layout,
  messages: [Message],
  kind: Int,
  fields: PositionFields,
) {
  proved require 0 <= kind < layout.kinds.size and layout.kinds[kind].role is :anchor(_)
  proved require every point in @points { has_own_anchor(layout, messages, point) }
  claim every point in @points { has_own_anchor(layout, messages, point) }

  for index, message in messages {
    invariant every point in @points { has_own_anchor(layout, messages, point) }

    if message.kind != kind { continue }
    :recovered(recovered) = message.outcome else continue
    place = locate(position.origin(layout.epoch), fields, recovered.bits) catch flaw {
      @withheld.push(Withheld { message: index, slot: 0, reason: :flaw(flaw) })
      continue
    }

    @points.push(Point { animal: message.animal(), position: place, message: index, anchor: none })
  }
}

fn Tracks.add_offsets(
  edit self,
  layout: Layout,
  messages: [Message],
  kind: Int,
  link: Link,
  slots: [PositionFields],
) {
  proved require 0 <= kind < layout.kinds.size
  proved require layout.kinds[kind].role is :offset(declared, _) and declared == link
  proved require every point in @points { has_own_anchor(layout, messages, point) }
  claim every point in @points { has_own_anchor(layout, messages, point) }

  by_key = candidates(layout, messages, link).group_by(candidate => candidate.key)
  for index, message in messages {
    invariant every point in @points { has_own_anchor(layout, messages, point) }

    if message.kind != kind { continue }
    :recovered(recovered) = message.outcome else continue
    key = key_in(message, link.own_fields, recovered.bits)
    anchor = anchors.choose(
      by_key.get(key) else [],
      key,
      message.heard(),
      layout.window,
    ) catch trouble {
      for slot in 0..slots.size {
        invariant every point in @points { has_own_anchor(layout, messages, point) }

        @withheld.push(Withheld { message: index, slot, reason: :anchor(key, trouble) })
      }

      continue
    }

    prove answers_to(messages[anchor.message], link, key)
    for slot, fields in slots {
      invariant every point in @points { has_own_anchor(layout, messages, point) }

      place = locate(anchor.position, fields, recovered.bits) catch flaw {
        @withheld.push(Withheld { message: index, slot, reason: :flaw(flaw) })
        continue
      }

      @points.push(Point {
        animal: message.animal(),
        position: place,
        message: index,
        anchor: anchor.message,
      })
    }
  }
}

fn candidates(layout: Layout, messages: [Message], link: Link) -> List<Candidate> {
  claim every candidate in result { describes(candidate, messages, link) }

  :anchor(fields) = layout.kinds[link.anchor].role else panic("an offset counts from an anchor")
  var found = List<Candidate>()
  for index, message in messages {
    invariant every candidate in found { describes(candidate, messages, link) }

    if message.kind != link.anchor { continue }
    heard = message.heard()
    match message.outcome {
      :recovered(recovered) => {
        key = key_in(message, link.anchor_fields, recovered.bits)

        // `add_anchors` reports why a recovered anchor has no position.
        place: Position? = locate(position.origin(layout.epoch), fields, recovered.bits) catch _ {
          none
        }

        found.push(Candidate { message: index, key, heard, position: place })
      }
      // The copies may disagree about the key, and any of them could be right.
      :lost(_) => {
        keys = message.copies.map(reception => key_in(message, link.anchor_fields, reception.bits))
        for key in Set.of(keys) {
          found.push(Candidate { message: index, key, heard, position: none })
        }
      }
    }
  }

  found
}

fn key_in(message: Message, fields: [Field], bits: [Bool]) -> AnchorKey {
  claim message.name.first() == result.animal

  AnchorKey { animal: message.animal(), values: fields.map(field => field.count(bits)) }
}
