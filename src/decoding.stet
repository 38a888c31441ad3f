// Joins the stages, from the lines that were received to the positions. Its claims are the
// program's rules, about all that the report goes on to print.
import ./bits
import ./checksum { holds }
import ./field { number_in }
import ./layout { Layout }
import ./messages { Message, are_all_apart, are_of_no_kind, how_many, is_voted, is_witness }
import ./receptions { Reception, is_blank }
import ./reuse { seems_reused }
import ./strays { Sifted }
import ./tracks { Tracks, is_track_of }

pub data Decoded { sifted: Sifted, tracks: Tracks, repeated: Size, unreadable: List<List<u8>> }

pub fn decode(layout: Layout, lines: [List<u8>]) -> Decoded {
  claim every message in result.sifted.messages { is_voted(layout, message) }
  claim are_all_apart(layout, result.sifted.messages)
  claim are_of_no_kind(layout, result.sifted.unrecognized)
  claim is_track_of(result.tracks, layout, result.sifted.messages)

  // Every line that holds anything is counted.
  claim result.sifted.counted(none) + result.repeated + result.unreadable.size
    == lines.count(line => not is_blank(line))

  // No reception is dropped, made up or given two votes.
  claim if receptions.parse(lines, layout.window.needs_times()) returns input {
    every one: Reception {
      result.sifted.counted(one) == how_many(input.receptions, one)
    }
  }

  // A track never shows a place that comes from a message that fails its checksum, or from a copy
  // that names another collar. That goes for an offset's anchor too.
  claim every point in result.tracks.points {
    is_good_source(layout, result.sifted, point.message, point.collar)
      and (point.anchor is none
        or (point.anchor is some(anchor)
          and is_good_source(layout, result.sifted, anchor, point.collar)))
  }

  // Whichever of their copies are really theirs, an offset and its anchor were heard within one
  // window. So a stray's time can't pair messages from two rounds of a number.
  claim every point in result.tracks.points {
    if point.anchor is some(anchor) and layout.window is :lasting(window) {
      share_a_window(result.sifted.messages[point.message], result.sifted.messages[anchor], window)
    }
  }

  // With no `window` line, no offset is placed on anchors that seem reused.
  claim every point in result.tracks.points {
    if point.anchor is some(anchor) and layout.window is :unstated {
      not seems_reused(
        layout,
        result.sifted.messages,
        point.collar,
        result.sifted.messages[anchor].kind,
      )
    }
  }

  // With one, a warning never costs the track a position.
  claim if layout.window is not :unstated {
    every withheld in result.tracks.withheld { withheld.reason is not :reused(_, _) }
  }

  receptions.Input { receptions: received, repeated, unreadable } =
    receptions.parse(lines, layout.window.needs_times())
  sifted = strays.set_aside(layout, messages.gather(layout, received))
  prove every message in sifted.messages {
    every one in message.copies {
      message.name.first() == number_in(layout.kinds[message.kind].animal, one.bits)
    }
  } by {
    span = layout.kinds[message.kind].animal.span
    bits.same_bits_same_number(message.copies[0].bits, one.bits, span.start, span.width)
  }

  Decoded { tracks: tracks.build(layout, sifted.messages), sifted, repeated, unreadable }
}

spec fn is_good_source(layout: Layout, sifted: Sifted, index: Int, collar: Int) -> Bool {
  message = sifted.messages.get(index) else return false
  kind = layout.kinds.get(message.kind) else return false
  :recovered(recovered) = message.outcome else return false
  (kind.checksum is none or (kind.checksum is some(rule) and holds(rule, recovered.bits)))
    and every one in message.copies { number_in(kind.animal, one.bits) == collar }
}

spec fn share_a_window(offset: Message, anchor: Message, window: Duration) -> Bool {
  every one in offset.copies {
    every other in anchor.copies {
      if is_witness(one, offset.copies, offset.outcome)
          and is_witness(other, anchor.copies, anchor.outcome)
          and one.heard() is some(a)
          and other.heard() is some(b) {
        max(a, b) - min(a, b) <= window
      }
    }
  }
}
