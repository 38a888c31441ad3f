// What the claims about messages mean.
part of messages

// Whether the bits have the kind's length, with any padding, and its constants.
pub spec fn is_of_kind(kind: Kind, bits: [Bool]) -> Bool {
  (bits.size == (kind.size + 3) / 4 * 4 or bits.size == (kind.size + 7) / 8 * 8)
    and every field in kind.constants {
      field.constant is some(value) and value == number_at(bits, field.span.start, field.span.width)
    }
}

pub spec fn are_of_no_kind(layout: Layout, received: [Reception]) -> Bool {
  every one in received {
    every kind in layout.kinds { not is_of_kind(kind, one.bits) }
  }
}

pub spec fn have_one_identity(kind: Kind, one: Reception, other: Reception) -> Bool {
  every position in kind.identifying { one.bits.get(position) == other.bits.get(position) }
}

// Whether the receptions are all of the kind, and agree on every identifying bit.
pub spec fn are_copies(kind: Kind, copies: [Reception]) -> Bool {
  every one in copies {
    is_of_kind(kind, one.bits) and every other in copies { have_one_identity(kind, one, other) }
  }
}

// The layout's `min-copies`, or README.md's default.
pub spec fn copies_needed(layout: Layout, kind: Kind) -> Int {
  if layout.min_copies is some(count) { return count }
  rule = kind.checksum else return 2
  covers_all = rule.covered.size + rule.stored.width == kind.size
  if is_long_crc(rule) and rule.stored.width >= 8 and covers_all { 1 } else { 2 }
}

spec fn without_padding(kind: Kind, copies: [Reception]) -> [Bits] {
  copies.map(one => copy one.bits[..min(kind.size, one.bits.size)])
}

// Whether the copy's time may be the message's own. That's only ruled out if the message was
// recovered, and this copy is over 3 bits from it while some other isn't.
pub spec fn is_witness(one: Reception, copies: [Reception], outcome: Outcome) -> Bool {
  is_near(outcome, one) or every other in copies { not is_near(outcome, other) }
}

spec fn is_near(outcome: Outcome, one: Reception) -> Bool {
  outcome is :recovered(recovered) and bits.differences(recovered.bits, one.bits) <= 3
}

// Whether the hearing takes in the time of every witness, and is made of no other times. There
// is none without a window.
spec fn is_hearing_of(
  hearing: Hearing?,
  copies: [Reception],
  outcome: Outcome,
  window: Window,
) -> Bool {
  if window is not :lasting(_) { return hearing is none }
  (every one in copies {
    if is_witness(one, copies, outcome) and one.heard() is some(time) {
      hearing is some(heard) and heard.first <= time <= heard.last
    }
  })
    and if hearing is some(heard) {
      is_witnessed(heard.first, copies, outcome)
        and is_witnessed(heard.middle, copies, outcome)
        and is_witnessed(heard.last, copies, outcome)
    } else {
      true
    }
}

spec fn is_witnessed(time: Moment, copies: [Reception], outcome: Outcome) -> Bool {
  any one in copies { one.heard() == time and is_witness(one, copies, outcome) }
}

// The message is made of copies with one identity, which is its name, and its outcome is their
// vote.
pub spec fn is_voted(layout: Layout, message: Message) -> Bool {
  kind = layout.kinds.get(message.kind) else return false
  first = message.copies.first() else return false
  are_copies(kind, message.copies)
    and message.name == kind.naming.map(field => number_in(field, first.bits))
    and is_hearing_of(message.hearing, message.copies, message.outcome, layout.window)
    and is_outcome_of(
      message.outcome,
      kind,
      without_padding(kind, message.copies),
      copies_needed(layout, kind),
    )
}

// How many of the receptions equal `which`, or how many there are in all if that is none.
pub spec fn how_many(received: [Reception], which: Reception?) -> Int {
  received.count(one => which is none or which == one)
}

pub spec fn how_many_voted(all: [Message], which: Reception?) -> Int {
  all.sum(message => how_many(message.copies, which))
}

// Whether no copy of one message belongs in the other's vote.
pub spec fn are_apart(layout: Layout, first: Message, second: Message) -> Bool {
  kind = layout.kinds.get(first.kind) else return false
  first.kind != second.kind or every one in first.copies {
    every other in second.copies {
      not have_one_identity(kind, one, other)
        or not heard_together(one.heard(), other.heard(), layout.window)
    }
  }
}

// No vote is split: copies with one identity vote together, unless a window parts them.
pub spec fn are_all_apart(layout: Layout, all: [Message]) -> Bool {
  every i in 0..all.size {
    every j in 0..all.size { i == j or are_apart(layout, all[i], all[j]) }
  }
}

pub spec fn is_made_from(message: Message, kind: Int, copies: [Reception]) -> Bool {
  message.kind == kind and every one in message.copies { copies.has(one) }
}
