// Turns recovered messages into each collar's positions.
import ./anchors { Anchor, AnchorKey, Candidate, Trouble, is_key, key_in, numbers_in }
import ./hearing { around, by_key_and_time, heard_wholly_together, is_by_time }
import ./layout { Layout, Link, PositionFields, heard_together }
import ./messages { Message }
import ./position { Flaw, Place, Position, has_fix, locate, plus_fields, start_of }
import ./reuse { Series, seems_reused }

part track_rules, proofs/tracks

// `message` and `anchor` are indexes into the messages, and `slot` says which of the message's
// positions it is. Only an offset has an anchor.
pub data Point { collar: i128, position: Position, message: Size, slot: Size, anchor: Size? }

// A position of a recovered message that isn't in the track.
pub data Withheld { message: Size, slot: Size, reason: Reason }

pub type Reason =
  | flaw(flaw: Flaw, anchor: Size?)
  | anchor(AnchorKey, Trouble)
  | reused(key: AnchorKey, anchor: Size)

pub data Tracks {
  points: List<Point> = [],
  withheld: List<Withheld> = [],
  reused: Set<Series>,  // those that get a warning. With no window, no offset may take them.
}

// The anchors that one kind of offset might mean.
type ByKey = Map<AnchorKey, List<Candidate>>

pub fn build(layout: Layout, messages: [Message]) -> Tracks {
  claim is_track_of(result, layout, messages)

  by_kind = layout.kinds.map(kind => if kind.role is :offset(link, _) {
    index_anchors(layout, messages, link)
  } else {
    ByKey()
  })

  var tracks = Tracks { reused: reuse.find(layout, messages) }
  for index, message in messages {
    invariant every withheld in tracks.withheld { is_rightly_withheld(layout, messages, withheld) }

    for slot in 0..position_count(layout, message) {
      invariant every other in 0..messages.size {
        every place: Size {
          tracks.mentions(other, place) == Int(
            (other < index or (other == index and place < slot))
              and holds_position(layout, messages[other], place)
          )
        }
      }

      invariant every point in tracks.points { is_rightly_placed(layout, messages, point) }

      match resolve(layout, messages, by_kind[message.kind], tracks.reused, index, slot) {
        :placed(point) => tracks.points.push(point)
        :withheld(withheld) => tracks.withheld.push(withheld)
      }
    }
  }

  tracks.points.sort_by(point => (point.collar, point.position.time))
  tracks
}

fn position_count(layout: Layout, message: Message) -> Size {
  claim every slot: Size { (slot < result) == holds_position(layout, message, slot) }

  if message.outcome is :lost(_) { return 0 }
  match layout.kinds[message.kind].role {
    :anchor(_) => 1
    :offset(_, slots) => slots.size
    :other => 0
  }
}

type Fate = placed(Point) | withheld(Withheld)

fn resolve(
  layout: Layout,
  messages: [Message],
  by_key: ByKey,
  reused: Set<Series>,
  index: Size,
  slot: Size,
) -> Fate {
  proved require index < messages.size and fields_of(layout, messages[index], slot) is not none
  proved require are_the_reused(reused, layout, messages)
  proved require if layout.kinds[messages[index].kind].role is :offset(link, _) {
    is_index(by_key, layout, messages, link)
  }

  claim match result {
    :placed(point) =>
      (point.message, point.slot) == (index, slot) and is_rightly_placed(layout, messages, point)
    :withheld(withheld) => (withheld.message, withheld.slot) == (index, slot)
      and is_rightly_withheld(layout, messages, withheld)
  }

  message = messages[index]
  :recovered(recovered) = message.outcome else panic("only a recovered message has positions")
  var base = position.origin(layout.epoch), anchor: Size? = none
  fields = match layout.kinds[message.kind].role {
    :anchor(own) => own
    :offset(link, slots) => {
      key = key_in(message, link.own_fields, recovered.bits)
      found = find_anchor(layout, messages, by_key, message, key) catch trouble {
        return :withheld(Withheld { message: index, slot, reason: :anchor(key, trouble) })
      }

      // The offset's own anchor may never have been heard, and this one be from another round.
      // Under a window, that only gets a warning.
      if layout.window is :unstated
          and reused.has(Series { collar: key.collar, kind: link.anchor }) {
        return :withheld(Withheld { message: index, slot, reason: :reused(key, found.message) })
      }

      (base, anchor) = (found.position, found.message)
      slots[slot]
    }
    :other => panic("it has no positions")
  }

  // Either way, the fields are added to what the rules say that they count from.
  prove base_of(layout, messages, message, anchor) == base.place()
  place = locate(base, fields, recovered.bits) catch flaw {
    return :withheld(Withheld { message: index, slot, reason: :flaw(flaw, anchor) })
  }

  :placed(Point { collar: message.collar(), position: place, message: index, slot, anchor })
}

fn find_anchor(
  layout: Layout,
  messages: [Message],
  by_key: ByKey,
  offset: Message,
  key: AnchorKey,
) -> Anchor {
  proved require layout.kinds.get(offset.kind) is some(kind)
    and kind.role is :offset(link, _)
    and offset.outcome is :recovered(recovered)
    and is_key(key, offset, link.own_fields, recovered.bits)
    and is_index(by_key, layout, messages, link)
  claim if succeeds {
    means_only(layout, messages, offset, result.message)
      and anchor_place(layout, messages[result.message]) == result.position.place()
  }

  claim if fails trouble { has_trouble(layout, messages, offset, trouble) }

  rounds = by_key.get(key) else []
  near = around(rounds, candidate => candidate.hearing?.middle, offset.heard(), layout.window)
  anchors.choose(near, key, offset.hearing, layout.window)
}

fn index_anchors(layout: Layout, messages: [Message], link: Link) -> ByKey {
  claim is_index(result, layout, messages, link)

  by_key_and_time(candidates(layout, messages, link), one => one.key, one => one.hearing?.middle)
}

fn candidates(layout: Layout, messages: [Message], link: Link) -> List<Candidate> {
  claim every candidate in result { describes(candidate, layout, messages, link) }
  claim every key: AnchorKey {
    every index in 0..messages.size {
      if has_key(messages[index], link, key) {
        any candidate in result { candidate.message == index and candidate.key == key }
      }
    }
  }

  var found = List<Candidate>()
  for index, message in messages {
    if message.kind != link.anchor { continue }
    place = usable_fix(layout, message)
    found.append(keys_of(message, link)
      .map(key => Candidate { message: index, key, hearing: message.hearing, position: place }))
  }

  found
}

// `resolve` reports why a recovered anchor has no position.
fn usable_fix(layout: Layout, anchor: Message) -> Position? {
  claim match result {
    some(known) => anchor_place(layout, anchor) == known.place()
    none => anchor_place(layout, anchor) is none
  }

  :anchor(fields) = layout.kinds[anchor.kind].role else panic("an offset counts from an anchor")
  :recovered(recovered) = anchor.outcome else return none
  locate(position.origin(layout.epoch), fields, recovered.bits) catch _ { none }
}

fn keys_of(anchor: Message, link: Link) -> List<AnchorKey> {
  proved require anchor.kind == link.anchor
  claim every key in result { has_key(anchor, link, key) }
  claim every key: AnchorKey {
    if has_key(anchor, link, key) { result.has(key) }
  }

  match anchor.outcome {
    :recovered(recovered) => [key_in(anchor, link.anchor_fields, recovered.bits)]
    // The copies may disagree about the key, and any of them could be right.
    :lost(_) =>
      Set.of(anchor.copies.map(version => key_in(anchor, link.anchor_fields, version.bits))).keys()
  }
}
