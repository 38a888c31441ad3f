// Sets aside the copies whose identifying bits were damaged.
//
// Such a copy is filed under a message that it isn't. There it can spoil the vote, or pose as a
// message that never arrived. It's recognized by how closely it resembles a message that was
// recovered without it. It's never given a vote in that message, so a mistake here can cost a copy
// its vote, but can't add a wrong one.
import ./bits { Bits, distance }
import ./layout { Layout, within_window }
import ./messages { Gathered, Message, Title, light_damage }
import ./receptions { Reception }

pub data Stray { reception: Reception, original: Title }

pub data Sifted {
  messages: List<Message> = [],
  strays: List<Stray> = [],
  unrecognized: List<Reception> = [],
}

// A confirmed message, of which a reception may be a damaged copy.
data Original { title: Title, bits: Bits, copies: Size }

// The originals, by their kind and identifying bits.
type Originals = Map<(Size, Bits), List<Original>>

pub fn set_aside(layout: Layout, take gathered: Gathered) -> Sifted {
  originals = find_originals(layout, gathered.messages)
  var sifted = Sifted {}
  for message in take gathered.messages { sifted.add(layout, originals, message) }
  for reception in take gathered.unrecognized {
    if resembled(layout, originals, reception) is some(original) {
      sifted.strays.push(Stray { reception, original: original.title })
    } else {
      sifted.unrecognized.push(reception)
    }
  }

  sifted
}

// Adds the message without its strays, and takes its vote again if it had any.
fn Sifted.add(edit self, layout: Layout, originals: Originals, take message: Message) {
  kind = layout.kinds[message.kind]
  is_self_checking = kind.is_self_checking()

  winner = confirmed_winner(layout, message)
  is_echo =
    not is_self_checking and winner is some(voted) and echoes(layout, originals, message, voted)
  versions = Set.of(message.copies.map(reception => reception.bits))
  var kept = List<Reception>()
  for reception in message.copies {
    own = reception.bits[..kind.size]
    is_vouched_for = is_self_checking and kind.passes_checksum(own)
    if not is_vouched_for
        and resembled(layout, originals, reception) is some(original)
        and (is_echo
          or not is_at_home(own, distance(original.bits, reception.bits), winner, versions)) {
      @strays.push(Stray { reception, original: original.title })
    } else {
      kept.push(reception)
    }
  }

  if kept.size == message.copies.size {
    @messages.push(message)
  } else if not kept.is_empty() {
    @messages.push(Message.of(layout, message.kind, kept))
  }
}

// A winner with a rival counts too, since the rival may turn out to be a pair of strays.
fn confirmed_winner(layout: Layout, message: Message) -> Bits? {
  if message.copies.size < layout.kinds[message.kind].copies_to_confirm() { return none }
  match message.outcome {
    :recovered(recovered) => recovered.bits
    :lost(:reused_identity(winner)) => winner
    :lost(_) => none
  }
}

fn find_originals(layout: Layout, all: [Message]) -> Originals {
  var originals = Originals()
  for message in all {
    winner = confirmed_winner(layout, message) else continue
    identity = layout.kinds[message.kind].identity(winner)
    original = Original { title: message.title(), bits: winner, copies: message.copies.size }
    originals.get_or_insert((message.kind, identity), []).push(original)
  }

  originals
}

// Returns the nearest original that differs from the reception in one identifying bit, and only by
// light damage in all.
fn resembled(layout: Layout, originals: Originals, reception: Reception) -> Original? {
  var near = List<Original>()
  for index, kind in layout.kinds {
    if not kind.fits(reception.bits.size) { continue }
    var key: (Size, Bits) = (index, kind.identity(reception.bits))
    for position in 0..kind.identifying.size {
      key.1[position] = not key.1[position]
      for original in originals.get(key) else [] {
        if within_window(layout.window, original.title.heard, reception.heard)
            and distance(original.bits, reception.bits) <= light_damage {
          near.push(original)
        }
      }

      key.1[position] = not key.1[position]
    }
  }

  near.min_by(original => (distance(original.bits, reception.bits), -original.copies))
}

// An animal at rest sends messages that are much alike, so a resemblance isn't enough by itself. A
// copy stays if it's just as near to its own vote's winner, or else to one of the other versions in
// that vote, which keeps a close tie from being broken by calling one side a stray.
fn is_at_home(own: [Bool], gap: Int, winner: Bits?, versions: Set<Bits>) -> Bool {
  if winner is some(voted) { return distance(own, voted) <= gap }
  versions.any(version => 1 <= distance(own, version) <= gap)
}

// Among many copies, a few can have the same identifying bit flipped. They then agree with each
// other on a message that equals a better attested one in every other bit.
fn echoes(layout: Layout, originals: Originals, message: Message, winner: Bits) -> Bool {
  padding = message.copies[0].bits[winner.size..]
  voted = Reception { bits: winner + padding, heard: message.heard() }
  original = resembled(layout, originals, voted) else return false
  distance(original.bits, voted.bits) == 1 and original.copies > message.copies.size
}
