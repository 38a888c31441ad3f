// Decides which copies are strays, and of what.
//
// A copy's *host* is the message in whose vote it was filed. An *original* is another message, of
// which it may really be a damaged copy. Each of NOTES.md's rules for strays has its own function:
//
//   Originals      confirmed_winner
//   Resemblance    resembled
//   Sound copies   is_sound
//   At home        Host.is_home_to
//   Echoes         is_echo
//   Four times     is_too_well_attested
//   Outnumbering   outnumber
import ./bits { Bits, distance }
import ./hearing { around, by_key_and_time }
import ./judging { light_damage }
import ./layout { Kind, Layout, within_window }
import ./messages { Message, Title }
import ./receptions { Reception }

// A kind, and its identifying bits.
type Identity = (Size, Bits)

pub data Original { identity: Identity, title: Title, bits: Bits, copies: Size }

// Those with one identity are in the order in which they were heard.
pub type Originals = Map<Identity, List<Original>>

pub fn find(layout: Layout, all: [Message]) -> Originals {
  confirmed = all.filter_map(message => Original.of(layout, message))
  by_key_and_time(confirmed, original => original.identity, original => original.title.heard)
}

fn Original.of(layout: Layout, message: Message) -> Original? {
  winner = try confirmed_winner(layout, message)
  Original {
    identity: (message.kind, layout.kinds[message.kind].identity(winner)),
    title: message.title(),
    bits: winner,
    copies: message.copies.size,
  }
}

// A disputed winner counts too, since the copies that dispute it may turn out to be strays.
fn confirmed_winner(layout: Layout, message: Message) -> Bits? {
  if message.copies.size < layout.kinds[message.kind].copies_to_confirm() { return none }
  match message.outcome {
    :recovered(recovered) => recovered.bits
    :lost(:reused_identity(winner) | :tipped(winner)) => winner
    :lost(_) => none
  }
}

// For each of the message's copies, the original that it's a stray of, or none if it belongs where
// it is. Each copy is first judged alone, and then with the others that resemble its original.
pub fn of_each_copy(layout: Layout, all: Originals, message: Message) -> List<Title?> {
  host = Host.of(layout, all, message)
  suspected = message.copies.map(reception => suspected_original(layout, all, host, reception))

  var suspects = Map<Title, Int>()
  for found in suspected {
    if found is some(original) { suspects.increment(original.title) }
  }

  suspected.map(found => {
    original = try found
    is_spared = are_spared(layout, message, original, suspects[original.title])
    if is_spared { none } else { original.title }
  })
}

// What a host's copies are compared with.
data Host {
  kind: read Kind,
  winner: Bits?,        // none unless it's confirmed
  versions: Set<Bits>,  // what its copies hold, if it has no winner
  is_echo: Bool,
}

fn Host.of(layout: Layout, all: Originals, message: Message) -> Host {
  from layout

  winner = confirmed_winner(layout, message)
  var versions = Set<Bits>()
  if winner is none {
    versions.extend(message.copies.map(reception => reception.bits))
  }

  Host {
    kind: layout.kinds[message.kind],
    is_echo: winner is some(confirmed) and is_echo(layout, all, message, confirmed),
    winner,
    versions,
  }
}

// The original that one copy would be a stray of, going by that copy alone.
fn suspected_original(
  layout: Layout,
  all: Originals,
  host: Host,
  reception: Reception,
) -> read Original? {
  from all

  own = reception.bits[..host.kind.size]

  // No original is nearer than one bit, which spares most copies the search.
  if host.winner is not none and host.is_home_to(own, 1) { return none }
  if is_sound(host.kind, own) { return none }
  original = try resembled(layout, all, reception.bits, reception.heard())
  if host.is_home_to(own, distance(original.bits, reception.bits)) { none } else { original }
}

// Whether the host keeps the copies that are suspected of being this original's, given how many
// there are.
fn are_spared(layout: Layout, host: Message, original: Original, suspects: Int) -> Bool {
  (suspects == host.copies.size and is_too_well_attested(layout, host, original))
    or outnumber(layout, suspects, original)
}

// Returns the nearest original that differs from the bits in one identifying bit, and only by light
// damage in all. The bits have their padding, since their length says which kinds they may be.
pub fn resembled(
  layout: Layout,
  all: Originals,
  received: [Bool],
  heard: Moment?,
) -> read Original? {
  from all

  var near = List<read Original>()
  for index, kind in layout.kinds {
    if not kind.fits(received.size) { continue }
    var key: Identity = (index, kind.identity(received))
    for position in 0..kind.identifying.size {
      key.1[position] = not key.1[position]
      for original in around(all.get(key) else [], one => one.title.heard, heard, layout.window) {
        if within_window(layout.window, original.title.heard, heard)
            and distance(original.bits, received) <= light_damage {
          near.push(original)
        }
      }

      key.1[position] = not key.1[position]
    }
  }

  near.min_by(original => (distance(original.bits, received), -original.copies))
}

fn is_sound(kind: Kind, own: [Bool]) -> Bool {
  kind.has_strong_checksum() and kind.passes_checksum(own)
}

// An animal at rest sends messages that are much alike, so a resemblance isn't enough by itself. A
// copy that's `gap` bits from an original stays if it's just as near to its host's winner, or else
// to one of the other versions there, which keeps a close tie from being broken by calling one side
// a stray. An echo is home to none of its copies.
fn Host.is_home_to(self, own: [Bool], gap: Int) -> Bool {
  if @is_echo { return false }
  if @winner is some(winner) { return distance(own, winner) <= gap }
  @versions.any(version => 1 <= distance(own, version) <= gap)
}

// Among many copies, a few can have the same identifying bit flipped. They then agree with each
// other on a message that equals a better attested one in every other bit.
fn is_echo(layout: Layout, all: Originals, host: Message, winner: Bits) -> Bool {
  was_tied = host.outcome is :recovered(recovered) and recovered.broken_ties > 0
  if layout.kinds[host.kind].has_strong_checksum() and not was_tied { return false }

  first = host.copies[0]
  padded_winner = winner + first.bits[winner.size..]
  if resembled(layout, all, padded_winner, host.heard()) is some(original)
      and is_echo_of(layout, host, original) {
    return true
  }

  // A checksum breaks a tie in whichever way hides the flip, which can take the winner far from the
  // original. One of the copies may still lead to it.
  was_tied
    and resembled(layout, all, first.bits, first.heard()) is some(original)
    and is_echo_of(layout, host, original)
}

// Whether most of the host's copies disagree with the original on just one bit, so that tied bits
// aren't compared, and the original has enough copies to take them all.
fn is_echo_of(layout: Layout, host: Message, original: Original) -> Bool {
  copies = host.copies
  if original.copies <= copies.size or is_too_well_attested(layout, host, original) { return false }

  var outvoted = 0
  for position, bit in original.bits {
    // An original of another kind can be longer than a copy that has less padding than the first.
    against = copies.count(reception => reception.bits.get(position) != bit)
    outvoted += Int(2 * against > copies.size)
  }

  outvoted == 1
}

// Whether the host has too many copies to be taken as a whole for strays of the original. An animal
// at rest really does send messages that differ only in their numbers.
fn is_too_well_attested(layout: Layout, host: Message, original: Original) -> Bool {
  copies = host.copies.size
  copies >= 3 and original.copies < 4 * copies and not layout.kinds[host.kind].has_strong_checksum()
}

// If the suspects outnumber the original, it may be the stray, unless its checksum is strong.
fn outnumber(layout: Layout, suspects: Int, original: Original) -> Bool {
  suspects > original.copies and not layout.kinds[original.title.kind].has_strong_checksum()
}
