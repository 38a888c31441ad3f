// Finds the anchor that an offset counts from, or says why there is none to trust.
import ./field { Field, number_in }
import ./hearing { Hearing, are_spread_out, heard_wholly_together }
import ./layout { Window, heard_together, within_window }
import ./messages { Message }
import ./position { Position }

// What an offset calls its anchor: the collar, and the values of the fields in its `from` line.
pub data AnchorKey { collar: i128, values: List<i128> }

pub spec fn numbers_in(fields: [Field], bits: [Bool]) -> [Int] {
  fields.map(field => number_in(field, bits))
}

pub spec fn is_key(key: AnchorKey, message: Message, fields: [Field], bits: [Bool]) -> Bool {
  message.name.first() == key.collar and numbers_in(fields, bits) == key.values
}

// Reads the key from the bits of an offset or an anchor, given its side of the `from` line.
pub fn key_in(message: Message, fields: [Field], bits: [Bool]) -> AnchorKey {
  claim is_key(result, message, fields, bits)

  AnchorKey { collar: message.collar(), values: fields.map(field => field.count(bits)) }
}

// An anchor message that an offset might mean.
pub data Candidate {
  message: Size,  // its index in the messages
  key: AnchorKey,
  hearing: Hearing?,
  position: Position?,  // none if the message was lost, or held no usable fix
}

pub data Anchor { message: Size, position: Position }

pub type Trouble = never_arrived | not_recovered | ambiguous | too_spread_out

pub spec fn could_be_meant(
  candidate: Candidate,
  key: AnchorKey,
  heard: Hearing?,
  window: Window,
) -> Bool {
  candidate.key == key and heard_together(candidate.hearing?.middle, heard?.middle, window)
}

pub fn choose(candidates: [Candidate], key: AnchorKey, heard: Hearing?, window: Window) -> Anchor {
  // The anchor is the one that the offset names, and no other message could be meant.
  claim if succeeds {
    any chosen in candidates {
      could_be_meant(chosen, key, heard, window)
        and chosen.message == result.message
        and chosen.position == result.position
        and heard_wholly_together(chosen.hearing, heard, window)
    }
  }

  claim if succeeds {
    every other in candidates {
      if could_be_meant(other, key, heard, window) { other.message == result.message }
    }
  }

  // It's only refused for a reason that's true.
  claim if fails trouble {
    match trouble {
      :never_arrived => every one in candidates { not could_be_meant(one, key, heard, window) }
      :not_recovered => (any one in candidates { could_be_meant(one, key, heard, window) })
        and every one in candidates {
          if could_be_meant(one, key, heard, window) { one.position is none }
        }
      :ambiguous => any one in candidates {
        could_be_meant(one, key, heard, window) and any other in candidates {
          could_be_meant(other, key, heard, window) and other.message != one.message
        }
      }
      :too_spread_out => any one in candidates {
        could_be_meant(one, key, heard, window)
          and not heard_wholly_together(one.hearing, heard, window)
      }
    }
  }

  named = candidates.filter(
    candidate => within_window(window, candidate.hearing?.middle, heard?.middle)
      and candidate.key == key
  )
  if named.is_empty() { fail Trouble.never_arrived }
  chosen =
    named.first_where(candidate => candidate.position is not none) else fail Trouble.not_recovered

  // Even an anchor that was lost is a rival, since it may be the one that the offset means.
  if named.any(candidate => candidate.message != chosen.message) { fail Trouble.ambiguous }

  // A middle copy may be a stray that looks just like the message, so the rest have to agree.
  if are_spread_out(chosen.hearing, heard, window) { fail Trouble.too_spread_out }
  Anchor { message: chosen.message, position: chosen.position else panic("it has a position") }
}
