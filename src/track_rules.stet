// What the claims about a track mean. These read the messages' bits for themselves, and call none
// of the code that builds the track.
part of tracks

pub spec fn is_track_of(built: Tracks, layout: Layout, messages: [Message]) -> Bool {
  (every index in 1..built.points.size {
    is_in_order(built.points[index - 1], built.points[index])
  })
    and (every point in built.points { is_rightly_placed(layout, messages, point) })
    and (every withheld in built.withheld { is_rightly_withheld(layout, messages, withheld) })
    and are_the_reused(built.reused, layout, messages)
    // Each position of each recovered message is placed or withheld, just once. Since the reason
    // has to be true, whatever can be placed is.
    and every index in 0..messages.size {
      every slot: Size {
        built.mentions(index, slot) == Int(holds_position(layout, messages[index], slot))
      }
    }
}

spec fn are_the_reused(reused: Set<Series>, layout: Layout, messages: [Message]) -> Bool {
  every series: Series {
    reused.has(series) == seems_reused(layout, messages, series.collar, series.kind)
  }
}

// Whether no offset may take the anchor. With a window, reuse only gets a warning.
spec fn is_in_doubt(layout: Layout, messages: [Message], anchor: Message) -> Bool {
  layout.window is :unstated
    and anchor.name.first() is some(collar)
    and seems_reused(layout, messages, collar, anchor.kind)
}

pub spec fn is_in_order(first: Point, next: Point) -> Bool {
  first.collar < next.collar
    or (first.collar == next.collar and first.position.time <= next.position.time)
}

// Where an anchor says that the animal was, if it was recovered and has a usable fix.
spec fn anchor_place(layout: Layout, anchor: Message) -> Place? {
  kind = try layout.kinds.get(anchor.kind)
  :anchor(fields) = kind.role else return none
  :recovered(recovered) = anchor.outcome else return none
  plus_fields(start_of(layout.epoch), fields, recovered.bits)
}

// Whether the message is an anchor with these numbers. A lost one has the numbers of all its
// copies.
spec fn has_numbers(anchor: Message, link: Link, numbers: [Int]) -> Bool {
  anchor.kind == link.anchor and match anchor.outcome {
    :recovered(recovered) => numbers_in(link.anchor_fields, recovered.bits) == numbers
    :lost(_) => any version in anchor.copies {
      numbers_in(link.anchor_fields, version.bits) == numbers
    }
  }
}

// Whether a recovered offset could mean this anchor, going by its collar, its `from` line and any
// window.
spec fn could_mean(layout: Layout, offset: Message, anchor: Message) -> Bool {
  kind = layout.kinds.get(offset.kind) else return false
  :offset(link, _) = kind.role else return false
  :recovered(recovered) = offset.outcome else return false
  anchor.name.first() == offset.name.first()
    and has_numbers(anchor, link, numbers_in(link.own_fields, recovered.bits))
    and heard_together(anchor.hearing?.middle, offset.hearing?.middle, layout.window)
}

// Whether the offset could mean the message at `index`, and no other of all the messages, and the
// two were heard wholly within any window.
spec fn means_only(layout: Layout, messages: [Message], offset: Message, index: Int) -> Bool {
  0 <= index < messages.size
    and could_mean(layout, offset, messages[index])
    and heard_wholly_together(messages[index].hearing, offset.hearing, layout.window)
    and every other in 0..messages.size {
      if could_mean(layout, offset, messages[other]) { other == index }
    }
}

// What a message's position fields are added to: the epoch for an anchor, and for an offset the
// place of its one possible anchor, unless that anchor is in doubt.
spec fn base_of(layout: Layout, messages: [Message], message: Message, anchor: Size?) -> Place? {
  kind = try layout.kinds.get(message.kind)
  index = anchor else return if kind.role is :anchor(_) { start_of(layout.epoch) } else { none }
  if not means_only(layout, messages, message, index) { return none }
  if is_in_doubt(layout, messages, messages[index]) { return none }
  anchor_place(layout, messages[index])
}

// The fields of one of a message's positions.
spec fn fields_of(layout: Layout, message: Message, slot: Int) -> PositionFields? {
  kind = try layout.kinds.get(message.kind)
  match kind.role {
    :anchor(fields) => if slot == 0 { fields } else { none }
    :offset(_, slots) => slots.get(slot)
    :other => none
  }
}

// The point is from a recovered message of its collar, and its place and time are that message's
// own fields plus what they count from.
spec fn is_rightly_placed(layout: Layout, messages: [Message], point: Point) -> Bool {
  message = messages.get(point.message) else return false
  :recovered(recovered) = message.outcome else return false
  fields = fields_of(layout, message, point.slot) else return false
  base = base_of(layout, messages, message, point.anchor) else return false
  message.name.first() == point.collar
    and plus_fields(base, fields, recovered.bits) == point.position.place()
}

// The position is one of a recovered message's, and the reason that's given for it is true.
spec fn is_rightly_withheld(layout: Layout, messages: [Message], withheld: Withheld) -> Bool {
  message = messages.get(withheld.message) else return false
  :recovered(recovered) = message.outcome else return false
  fields = fields_of(layout, message, withheld.slot) else return false
  match withheld.reason {
    :flaw(flaw, anchor) => base_of(layout, messages, message, anchor) is some(base)
      and plus_fields(base, fields, recovered.bits) is none
      and (flaw is :impossible) == has_fix(fields, recovered.bits)
    :anchor(key, trouble) => layout.kinds[message.kind].role is :offset(link, _)
      and is_key(key, message, link.own_fields, recovered.bits)
      and has_trouble(layout, messages, message, trouble)
    :reused(key, anchor) => layout.kinds[message.kind].role is :offset(link, _)
      and is_key(key, message, link.own_fields, recovered.bits)
      and means_only(layout, messages, message, anchor)
      and anchor_place(layout, messages[anchor]) is not none
      and is_in_doubt(layout, messages, messages[anchor])
  }
}

spec fn has_trouble(
  layout: Layout,
  messages: [Message],
  offset: Message,
  trouble: Trouble,
) -> Bool {
  match trouble {
    :never_arrived => every one in messages { not could_mean(layout, offset, one) }
    :not_recovered => (any one in messages { could_mean(layout, offset, one) })
      and every one in messages {
        if could_mean(layout, offset, one) { anchor_place(layout, one) is none }
      }
    :ambiguous => any at, one in messages {
      could_mean(layout, offset, one)
        and any other_at, other in messages { could_mean(layout, offset, other) and other_at != at }
    }
    :too_spread_out => any one in messages {
      could_mean(layout, offset, one)
        and not heard_wholly_together(one.hearing, offset.hearing, layout.window)
    }
  }
}

// How often one position of one message appears, whether it was placed or withheld.
spec fn Tracks.mentions(self, message: Int, slot: Int) -> Int {
  @points.count(point => point.message == message and point.slot == slot)
    + @withheld.count(withheld => withheld.message == message and withheld.slot == slot)
}

spec fn holds_position(layout: Layout, message: Message, slot: Int) -> Bool {
  message.outcome is :recovered(_) and fields_of(layout, message, slot) is not none
}
