// Finds the anchor that an offset counts from, or says why there is none to trust.
import ./layout { within_window }
import ./position { Position }

// What an offset calls its anchor: the animal, and the values of the fields in its `from` line.
pub data AnchorKey { animal: i128, values: List<i128> }

// An anchor message that an offset might mean.
pub data Candidate {
  message: Size,  // its index in the messages
  key: AnchorKey,
  heard: Moment?,
  position: Position?,  // none if the message was lost, or held no usable fix
}

pub data Anchor { message: Size, position: Position }

pub type Trouble = never_arrived | not_recovered | ambiguous

pub fn choose(
  candidates: [Candidate],
  key: AnchorKey,
  heard: Moment?,
  window: Duration?,
) -> Anchor {
  named = candidates.filter(
    candidate => within_window(window, candidate.heard, heard) and candidate.key == key
  )
  if named.is_empty() { fail Trouble.never_arrived }
  chosen =
    named.first_where(candidate => candidate.position is not none) else fail Trouble.not_recovered

  // Even an anchor that was lost is a rival, since it may be the one that the offset means.
  if named.size > 1 { fail Trouble.ambiguous }
  Anchor { message: chosen.message, position: chosen.position else panic("it has a position") }
}
