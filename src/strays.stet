// Sets aside the copies whose identifying bits were damaged.
//
// Such a copy is filed under a message that it isn't. There it can spoil the vote, or pose as a
// message that never arrived. It's recognized by how closely it resembles a message that was
// recovered without it. It's never given a vote in that message, so a mistake here can cost a copy
// its vote, but can't add a wrong one.
import time { Timestamp }
import ./bits { Bits, distance }
import ./hearing { around, by_key_and_time }
import ./judging { light_damage }
import ./layout { Layout, within_window }
import ./messages {
  Gathered, Message, Title, are_all_apart, are_apart, is_made_from, how_many, how_many_voted,
  is_voted,
}
import ./receptions { Reception }

pub data Stray { reception: Reception, original: Title }

pub data Sifted {
  messages: List<Message> = [],
  strays: List<Stray> = [],
  unrecognized: List<Reception> = [],
}

// How often a reception appears, whether it voted, strayed or wasn't recognized. For none, it's how
// many receptions there are.
pub spec fn Sifted.counted(self, which: Reception?) -> Int {
  how_many_voted(@messages, which)
    + @strays.count(stray => which is none or which == stray.reception)
    + how_many(@unrecognized, which)
}

// A confirmed message, of which a reception may be a damaged copy.
data Original { identity: Identity, title: Title, bits: Bits, copies: Size }

// A kind, and its identifying bits.
type Identity = (Size, Bits)

// Those with one identity are in the order in which they were heard.
type Originals = Map<Identity, List<Original>>

// Noisy seasons need just a few passes. The limit keeps a contrived chain of strays from taking
// time that grows as the square of its length.
const max_passes = 20

// It looks until it finds no more. A message that is rid of its strays may be confirmed at last,
// and so give its own strays away, or turn out to be an echo itself.
pub fn set_aside(layout: Layout, take gathered: Gathered) -> Sifted {
  proved require every message in gathered.messages { is_voted(layout, message) }
  proved require are_all_apart(layout, gathered.messages)
  claim every message in result.messages { is_voted(layout, message) }
  claim are_all_apart(layout, result.messages)
  claim every one in result.unrecognized { (old gathered.unrecognized).has(one) }
  claim every which: Reception? {
    result.counted(which)
      == how_many_voted(old gathered.messages, which) + how_many(old gathered.unrecognized, which)
  }

  var sifted = Sifted { messages: gathered.messages, unrecognized: gathered.unrecognized }
  for _ in 0..max_passes {
    already_found = sifted.strays.size
    sifted = sift_once(layout, sifted)
    if sifted.strays.size == already_found { break }
  }

  sifted
}

fn sift_once(layout: Layout, take before: Sifted) -> Sifted {
  proved require every message in before.messages { is_voted(layout, message) }
  proved require are_all_apart(layout, before.messages)
  claim every message in result.messages { is_voted(layout, message) }
  claim are_all_apart(layout, result.messages)
  claim every one in result.unrecognized { (old before.unrecognized).has(one) }
  claim every which: Reception? { result.counted(which) == (old before).counted(which) }

  originals = find_originals(layout, before.messages)
  var sifted = Sifted { strays: take before.strays }
  for done, message in take before.messages {
    invariant every other in sifted.messages {
      every later in done..(old before).messages.size {
        are_apart(layout, other, (old before).messages[later])
      }
    }

    invariant every which: Reception? {
      sifted.counted(which)
        == (old before).strays.count(stray => which is none or which == stray.reception)
          + how_many_voted((old before).messages[..done], which)
    }

    sifted.add(layout, originals, message)
  }

  for done, reception in take before.unrecognized {
    invariant every which: Reception? {
      sifted.counted(which) + how_many((old before).unrecognized, which)
        == (old before).counted(which) + how_many((old before).unrecognized[..done], which)
    }

    if resembled(layout, originals, reception) is some(original) {
      sifted.strays.push(Stray { reception, original: original.title })
    } else {
      sifted.unrecognized.push(reception)
    }
  }

  sifted
}

// Adds the message without its strays, and takes its vote again if it had any.
fn Sifted.add(edit self, layout: Layout, originals: Originals, take message: Message) {
  proved require is_voted(layout, message)
  proved require every other in @messages { is_voted(layout, other) }
  proved require are_all_apart(layout, @messages)
  proved require every other in @messages { are_apart(layout, other, message) }
  claim every other in @messages { is_voted(layout, other) }
  claim are_all_apart(layout, @messages)
  claim every other in @messages {
    (old @messages).has(other) or is_made_from(other, old message.kind, old message.copies)
  }

  claim every which: Reception? {
    @counted(which) == (old self).counted(which) + how_many(old message.copies, which)
  }

  sources = stray_sources(layout, originals, message)
  if sources.all(source => source is none) {
    @messages.push(message)
    return
  }

  var kept = List<Reception>()
  for index, reception in message.copies {
    invariant @messages == old @messages and every one in kept { message.copies.has(one) }
    invariant every which: Reception? {
      @counted(which) + how_many(kept, which)
        == (old self).counted(which) + how_many(message.copies[..index], which)
    }

    if sources[index] is some(original) {
      @strays.push(Stray { reception, original })
    } else {
      kept.push(reception)
    }
  }

  // A stray may have been all that joined two rounds of a number.
  revoted = messages.vote_on(layout, message.kind, kept)
  prove every new in revoted { is_made_from(new, message.kind, message.copies) }
  proof messages.still_apart(layout, @messages, revoted)
  @messages.append(revoted)
}

// For each of the message's copies, what it's a stray of, or none if it belongs where it is.
fn stray_sources(layout: Layout, originals: Originals, message: Message) -> List<Title?> {
  kind = layout.kinds[message.kind]
  winner = confirmed_winner(layout, message)
  is_echo = winner is some(voted) and echoes(layout, originals, message, voted)
  var versions = Set<Bits>()
  if winner is none {
    versions.extend(message.copies.map(reception => reception.bits))
  }

  sources: List<Original?> = message.copies.map(reception => {
    own = reception.bits[..kind.size]

    // No original is nearer than one bit, which spares most copies the search.
    if not is_echo and winner is not none and is_at_home(own, 1, winner, versions) { return none }
    if kind.has_strong_checksum() and kind.passes_checksum(own) { return none }
    original = try resembled(layout, originals, reception)
    gap = distance(original.bits, reception.bits)
    if is_echo or not is_at_home(own, gap, winner, versions) { original } else { none }
  })

  // If they outnumber what they resemble, it may be the stray, unless its checksum is strong.
  var resembling = Map<Title, Int>()
  for source in sources {
    if source is some(original) { resembling.increment(original.title) }
  }

  sources.map(source => {
    original = try source
    is_whole = resembling[original.title] == message.copies.size
    if is_whole and stands_against(layout, message, original) { return none }

    is_strong = layout.kinds[original.title.kind].has_strong_checksum()
    if is_strong or resembling[original.title] <= original.copies { original.title } else { none }
  })
}

// Whether the message is too well attested to be taken as a whole for strays of the original. An
// animal at rest really does send messages that differ only in their numbers.
fn stands_against(layout: Layout, message: Message, original: Original) -> Bool {
  copies = message.copies.size
  copies >= 3
    and original.copies < 4 * copies
    and not layout.kinds[message.kind].has_strong_checksum()
}

// A disputed winner counts too, since the copies that dispute it may turn out to be strays.
fn confirmed_winner(layout: Layout, message: Message) -> Bits? {
  if message.copies.size < layout.kinds[message.kind].copies_to_confirm() { return none }
  match message.outcome {
    :recovered(recovered) => recovered.bits
    :lost(:reused_identity(winner) | :tipped(winner)) => winner
    :lost(_) => none
  }
}

fn find_originals(layout: Layout, all: [Message]) -> Originals {
  confirmed = all.filter_map(message => Original.of(layout, message))
  by_key_and_time(confirmed, original => original.identity, original => original.title.heard)
}

fn Original.of(layout: Layout, message: Message) -> Original? {
  winner = try confirmed_winner(layout, message)
  Original {
    identity: (message.kind, layout.kinds[message.kind].identity(winner)),
    title: message.title(),
    bits: winner,
    copies: message.copies.size,
  }
}

// Returns the nearest original that differs from the reception in one identifying bit, and only by
// light damage in all.
fn resembled(layout: Layout, originals: Originals, reception: Reception) -> Original? {
  var near = List<Original>()
  for index, kind in layout.kinds {
    if not kind.fits(reception.bits.size) { continue }
    var key: Identity = (index, kind.identity(reception.bits))
    for position in 0..kind.identifying.size {
      key.1[position] = not key.1[position]
      rounds = originals.get(key) else []
      for original in around(rounds, one => one.title.heard, reception.heard(), layout.window) {
        if within_window(layout.window, original.title.heard, reception.heard())
            and distance(original.bits, reception.bits) <= light_damage {
          near.push(original)
        }
      }

      key.1[position] = not key.1[position]
    }
  }

  near.min_by(original => (distance(original.bits, reception.bits), -original.copies))
}

// An animal at rest sends messages that are much alike, so a resemblance isn't enough by itself. A
// copy stays if it's just as near to its own vote's winner, or else to one of the other versions in
// that vote, which keeps a close tie from being broken by calling one side a stray.
fn is_at_home(own: [Bool], gap: Int, winner: Bits?, versions: Set<Bits>) -> Bool {
  if winner is some(voted) { return distance(own, voted) <= gap }
  versions.any(version => 1 <= distance(own, version) <= gap)
}

// Among many copies, a few can have the same identifying bit flipped. They then agree with each
// other on a message that equals a better attested one in every other bit.
//
// How their ties were broken is left out, since a checksum picks whichever answer hides the flip.
fn echoes(layout: Layout, originals: Originals, message: Message, winner: Bits) -> Bool {
  was_tied = message.outcome is :recovered(recovered) and recovered.broken_ties > 0
  if layout.kinds[message.kind].has_strong_checksum() and not was_tied { return false }

  padding = message.copies[0].bits[winner.size..]
  voted = Reception { bits: winner + padding, time: message.heard().map(at => Timestamp.of(at)) }
  is_echo_by(layout, originals, message, voted)
    or (was_tied and is_echo_by(layout, originals, message, message.copies[0]))
}

// Whether the message is an echo of the original that `lead` resembles.
fn is_echo_by(layout: Layout, originals: Originals, message: Message, lead: Reception) -> Bool {
  original = resembled(layout, originals, lead) else return false
  copies = message.copies
  if original.copies <= copies.size or stands_against(layout, message, original) { return false }

  var outvoted = 0
  for position, bit in original.bits {
    // An original of another kind can be longer than a copy that has less padding than `lead`.
    against = copies.count(reception => reception.bits.get(position) != bit)
    outvoted += Int(2 * against > copies.size)
  }

  outvoted == 1
}
