// Turns recovered messages into each animal's track.
import ./anchors { AnchorKey, Candidate, Trouble }
import ./field { Field }
import ./layout { Layout, Link, PositionFields }
import ./messages { Message }
import ./position { Position, Shift }

// `message` and `anchor` are indexes into the messages. Only an offset has an anchor.
pub data Point { animal: i128, position: Position, message: Size, anchor: Size? }

// A position of a recovered message that isn't in the track. `slot` says which of the message's
// positions it is.
pub data Withheld { message: Size, slot: Size, reason: Reason }

pub type Reason = no_fix | impossible | anchor(AnchorKey, Trouble)

pub data Tracks { points: List<Point> = [], withheld: List<Withheld> = [] }

pub fn build(layout: Layout, messages: [Message]) -> Tracks {
  var tracks = Tracks {}
  for kind_index, kind in layout.kinds {
    match kind.role {
      :anchor(fields) => tracks.add_anchors(layout, messages, kind_index, fields)
      :offset(link, slots) => tracks.add_offsets(layout, messages, kind_index, link, slots)
      :other => {}
    }
  }

  tracks.points.sort_by(point => (point.animal, point.position.time))
  tracks.withheld.sort_by(withheld => withheld.message)
  tracks
}

fn Tracks.add_anchors(
  edit self,
  layout: Layout,
  messages: [Message],
  kind: Int,
  fields: PositionFields,
) {
  for index, message in messages {
    if message.kind != kind { continue }
    :recovered(recovered) = message.outcome else continue
    place = locate(position.origin(layout.epoch), fields, recovered.bits) catch reason {
      @withheld.push(Withheld { message: index, slot: 0, reason })
      continue
    }

    @points.push(Point { animal: message.animal(), position: place, message: index, anchor: none })
  }
}

fn Tracks.add_offsets(
  edit self,
  layout: Layout,
  messages: [Message],
  kind: Int,
  link: Link,
  slots: [PositionFields],
) {
  by_key = candidates(layout, messages, link).group_by(candidate => candidate.key)
  for index, message in messages {
    if message.kind != kind { continue }
    :recovered(recovered) = message.outcome else continue
    key = key_in(message, link.own_fields, recovered.bits)
    anchor = anchors.choose(
      by_key.get(key) else [],
      key,
      message.heard(),
      layout.window,
    ) catch trouble {
      for slot in 0..slots.size {
        @withheld.push(Withheld { message: index, slot, reason: :anchor(key, trouble) })
      }

      continue
    }

    for slot, fields in slots {
      place = locate(anchor.position, fields, recovered.bits) catch reason {
        @withheld.push(Withheld { message: index, slot, reason })
        continue
      }

      @points.push(Point {
        animal: message.animal(),
        position: place,
        message: index,
        anchor: anchor.message,
      })
    }
  }
}

fn candidates(layout: Layout, messages: [Message], link: Link) -> List<Candidate> {
  :anchor(fields) = layout.kinds[link.anchor].role else panic("an offset counts from an anchor")
  var found = List<Candidate>()
  for index, message in messages {
    if message.kind != link.anchor { continue }
    heard = message.heard()
    match message.outcome {
      :recovered(recovered) => {
        key = key_in(message, link.anchor_fields, recovered.bits)

        // `add_anchors` reports why a recovered anchor has no position.
        place: Position? = locate(position.origin(layout.epoch), fields, recovered.bits) catch _ {
          none
        }

        found.push(Candidate { message: index, key, heard, position: place })
      }
      // The copies may disagree about the key, and any of them could be right.
      :lost(_) => {
        keys = message.copies.map(reception => key_in(message, link.anchor_fields, reception.bits))
        for key in Set.of(keys) {
          found.push(Candidate { message: index, key, heard, position: none })
        }
      }
    }
  }

  found
}

fn key_in(message: Message, fields: [Field], bits: [Bool]) -> AnchorKey {
  AnchorKey { animal: message.animal(), values: fields.map(field => field.count(bits)) }
}

fn locate(from: Position, fields: PositionFields, message: [Bool]) -> Position {
  shift = Shift.read(fields, message) else fail Reason.no_fix
  from.shifted(shift) else fail Reason.impossible
}
